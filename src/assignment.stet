// Where an employee and their family are during one posting, and how each event moves them.
import ./calendar { Day }
import ./policy { City, Name }

pub type Member = employee | dependent(Name)

// Why someone is in a city.
pub type Reason = posting | temporary_duty | evacuation | home_trip

pub data Place { city: Frozen<City>, reason: Reason }

pub type Assignment {
  pub readonly post: Frozen<City>,
  pub readonly duty: Frozen<City>? = none,
  pub readonly haven: Frozen<City>? = none,
  pub readonly trip: Frozen<City>? = none,     // The home city, during the employee's trip.
  pub readonly family: Set<Name> = Set(),      // The dependents who have moved to the post.
  pub readonly travellers: Set<Name> = Set(),  // Those of them who are on a home trip.
}
  // Nobody lives at an evacuated post.
  claim @haven is none or @family.is_empty()
  claim every name: Name {
    if @travellers.has(name) { @family.has(name) }
  }

pub table Conflict | message: Str {
  same_city        | "the employee is already posted to that city"
  not_on_duty      | "the employee isn't on temporary duty"
  not_evacuated    | "the post isn't evacuated"
  evacuated        | "a dependent can't arrive at an evacuated post"
  already_at_post  | "that dependent already lives at the post"
  not_at_post      | "that dependent doesn't live at the post"
  posted_at_home   | "the employee is posted at home"
  already_on_trip  | "the traveller is on a home trip already"
  on_duty          | "the employee is on temporary duty"
  not_on_trip      | "the traveller isn't on a home trip"
  arrival_on_trip  | "that dependent is on a home trip, so their return is a home_trip_end"
  unclear_evacuation
    | "the employee is on temporary duty. If the city of duty was evacuated, "
      + "record a second temporary_duty. If the post was, end the duty, record the evacuation, "
      + "and begin the duty again if it goes on"
}

pub fn Assignment.new(take post: Frozen<City>) -> Assignment { Assignment { post } }

// The place that a member's day belongs to. A dependent who lives elsewhere has none.
pub fn Assignment.place_of(self, member: Member) -> Place? {
  claim match member {
    :employee => result is not none
    :dependent(name) => (result is not none) == (@family.has(name) and not @travellers.has(name))
  }

  claim if member is :dependent(_) and result is some(place) { identical(place.city, @post) }

  at_post = Place { city: @post, reason: :posting }
  if member is :dependent(name) {
    return if @family.has(name) and not @travellers.has(name) { at_post } else { none }
  }

  if @trip is some(city) { return Place { city, reason: :home_trip } }
  if @duty is some(city) { return Place { city, reason: :temporary_duty } }
  if @haven is some(city) { return Place { city, reason: :evacuation } }
  at_post
}

pub fn Assignment.is_on_trip(self, member: Member) -> Bool {
  match member {
    :employee => @trip is not none
    :dependent(name) => @travellers.has(name)
  }
}

// Begins afresh at another post, which ends everything that was going on at this one.
pub fn Assignment.change_post(edit self, take post: Frozen<City>) {
  // Taking this as a new tour would get around the limit on tours.
  if post.name == @post.name { fail Conflict.same_city }
  self = Assignment(post)
}

pub fn Assignment.start_duty(edit self, take city: Frozen<City>) {
  if city.name == @post.name { fail Conflict.same_city }
  @duty = city
  @trip = none
}

pub fn Assignment.end_duty(edit self) {
  if @duty is none { fail Conflict.not_on_duty }
  @duty = none
}

pub fn Assignment.evacuate(edit self, take haven: Frozen<City>) {
  if haven.name == @post.name { fail Conflict.same_city }

  // The event doesn't say which city was left, and during duty it could be either.
  if @duty is not none { fail Conflict.unclear_evacuation }
  @family = Set()
  @travellers = Set()
  @haven = haven
}

pub fn Assignment.end_evacuation(edit self) {
  if @haven is none { fail Conflict.not_evacuated }
  @haven = none
}

pub fn Assignment.arrive(edit self, dependent: Name) {
  if @haven is not none { fail Conflict.evacuated }
  if @travellers.has(dependent) { fail Conflict.arrival_on_trip }
  if @family.has(dependent) { fail Conflict.already_at_post }
  @family.add(dependent)
}

pub fn Assignment.depart(edit self, dependent: Name) {
  if not @family.has(dependent) { fail Conflict.not_at_post }
  @family.swap_remove(dependent)
  @travellers.swap_remove(dependent)
}

pub fn Assignment.start_trip(edit self, traveller: Member, take home: Frozen<City>) {
  if @post.is_home { fail Conflict.posted_at_home }
  if @is_on_trip(traveller) { fail Conflict.already_on_trip }
  match traveller {
    :employee if @duty is not none => fail Conflict.on_duty
    :employee => @trip = home
    :dependent(name) if not @family.has(name) => fail Conflict.not_at_post
    :dependent(name) => @travellers.add(name)
  }
}

pub fn Assignment.end_trip(edit self, traveller: Member) {
  if not @is_on_trip(traveller) { fail Conflict.not_on_trip }
  match traveller {
    :employee => @trip = none
    :dependent(name) => @travellers.swap_remove(name)
  }
}

// An extension moves nobody, but a tour at home has no limit to extend.
pub fn Assignment.check_extension(self) {
  if @post.is_home { fail Conflict.posted_at_home }
}

// Whether all of its cities have a grade from `day` on.
pub spec fn Assignment.is_graded_by(self, day: Day) -> Bool {
  @post.grades.has_begun(day)
    and (if @duty is some(city) { city.grades.has_begun(day) } else { true })
    and (if @trip is some(city) { city.grades.has_begun(day) } else { true })
    and (if @haven is some(city) { city.grades.has_begun(day) } else { true })
}

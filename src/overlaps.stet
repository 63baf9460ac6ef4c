// Finds the records that would count one person's day twice.
import ./calendar { Day }
import ./policy { Name }

// A record's number in the staff file, and its days of service. They run from `from` up to `until`,
// which is left out, and is none if the record has no separation.
pub data Spell { number: Int, name: Name, from: Day, until: Day? }

fn Spell.has_ended_by(self, day: Day) -> Bool { @until is some(end) and end <= day }

// For each record that shares a day with one above it of the same name, the number of such a one.
pub fn find(spells: [Spell]) -> Map<Int, Int> {
  claim has_every_overlap(result, spells) and has_only_overlaps(result, spells)

  var found = Map<Int, Int>()
  by_name = spells.group_by(spell => spell.name)
  for name, namesakes in by_name {
    invariant has_only_overlaps(found, spells)
    invariant every above in spells {
      every below in spells {
        if overlap(above, below) and not _rest.has(below.name) { found.has(below.number) }
      }
    }

    var served = namesakes.filter(spell => not spell.has_ended_by(spell.from))
    served.sort_by(spell => spell.from)

    // Any two of this name that overlap are among those that are swept.
    prove every spell in spells {
      if spell.name == name and spell.has(spell.from) { served.has(spell) }
    }

    for below, above in sweep(served) { found[below] = above }
  }

  found
}

// Goes through one name's spells in the order that they begin, since comparing every two would be
// slow for a name with many. Those that are going on at once all overlap, so only the highest in
// the file can have escaped notice, and a new one need only be compared with that.
fn sweep(spells: [Spell]) -> Map<Int, Int> {
  proved require every spell in spells { spell.name == spells[0].name and spell.has(spell.from) }
  proved require every later in 0..spells.size {
    every earlier in 0..later { spells[earlier].from <= spells[later].from }
  }

  claim has_every_overlap(result, spells) and has_only_overlaps(result, spells)

  var found = Map<Int, Int>(), begun = Heap<Spell>()
  for at, spell in spells {
    invariant has_every_overlap(found, spells[..at]) and has_only_overlaps(found, spells)
    invariant is_heap(begun.items(), is_above)
    invariant every held in begun.items() { spells[..at].has(held) }
    invariant every done in spells[..at] {
      begun.items().has(done) or done.has_ended_by(spells[at - 1].from)
    }

    drop_ended(edit begun, spell.from)
    if begun.peek() is some(highest) {
      if is_above(highest, spell) { found[spell.number] = highest.number }
      if is_above(spell, highest) { found[highest.number] = spell.number }
    }

    begun.push(spell, is_above)
  }

  found
}

// Leaves at the top the highest spell that hasn't ended by `day`.
fn drop_ended(edit begun: Heap<Spell>, day: Day) {
  proved require is_heap(begun.items(), is_above)

  claim is_heap(begun.items(), is_above)
  claim every held in begun.items() { (old begun).items().has(held) }
  claim every held in (old begun).items() { begun.items().has(held) or held.has_ended_by(day) }
  claim if begun.peek() is some(highest) {
    not highest.has_ended_by(day) and every held in begun.items() { highest.number <= held.number }
  }

  while begun.peek() is some(highest) and highest.has_ended_by(day) { begun.pop(is_above) }
}

fn is_above(one: Spell, other: Spell) -> Bool { one.number < other.number }

pub spec fn Spell.has(self, day: Day) -> Bool {
  @from <= day and if @until is some(end) { day < end } else { true }
}

// Two spells that share any day share the first day of the later one.
pub spec fn overlap(above: Spell, below: Spell) -> Bool {
  day = max(above.from, below.from)
  above.number < below.number and above.name == below.name and above.has(day) and below.has(day)
}

pub spec fn has_every_overlap(found: Map<Int, Int>, spells: [Spell]) -> Bool {
  every above in spells {
    every below in spells {
      if overlap(above, below) { found.has(below.number) }
    }
  }
}

pub spec fn has_only_overlaps(found: Map<Int, Int>, spells: [Spell]) -> Bool {
  every number, other in found {
    any above in spells {
      above.number == other
        and any below in spells { below.number == number and overlap(above, below) }
    }
  }
}

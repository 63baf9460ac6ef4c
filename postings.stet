// Works out home leave, rotation dates and relocation costs for overseas staff. This is all that
// another program can import: get a `Policy`, read a `Staff` or build an `Employee`, and ask for a
// `Standing` or a `Statement`.

pub module

must not panic

import ./src/assignment
import ./src/calendar
import ./src/career
import ./src/history
import ./src/leave
import ./src/policy
import ./src/relocation
import ./src/staff
import ./src/standing
import ./src/statement

// What the personnel team decides.
pub type Policy = policy.Policy
pub type Draft = policy.Draft
pub type Grade = policy.Grade
pub type GradeTerms = policy.GradeTerms

// A staff file, and each employee's history.
pub type Staff = staff.Staff
pub type Employee = history.Employee
pub type Event = history.Event
pub type Change = history.Change
pub type Posting = history.Posting
pub type Destination = history.Destination
pub type Dependent = history.Dependent
pub type Separation = history.Separation
pub type Traveller = history.Traveller
pub type Extension = history.Extension
pub type Initiator = history.Initiator

// Where an employee stands on a day.
pub type Standing = standing.Standing
pub type Service = standing.Service
pub type CurrentTour = standing.CurrentTour
pub type Whereabouts = standing.Whereabouts
pub type Reason = assignment.Reason
pub type Rotation = standing.Rotation
pub type DependentStanding = standing.DependentStanding
pub type Leave = leave.Leave
pub type Repayment = relocation.Repayment

// The days behind a standing.
pub type Statement = statement.Statement
pub type DependentStays = statement.DependentStays
pub type Stay = statement.Stay

// Why a policy, a staff file or a history is refused.
pub type PolicyProblem = policy.Problem
pub type StaffProblem = staff.Problem
pub type RefusedRecord = staff.RefusedRecord
pub type Fault = staff.Fault
pub type Refusal = career.Refusal
pub type EventProblem = career.Problem
pub type Conflict = assignment.Conflict

// Names, dates and amounts.
pub type Name = policy.Name
pub type StartDate = calendar.StartDate
pub type DayCount = calendar.DayCount
pub type Months = calendar.Months
pub type TourMonths = policy.TourMonths
pub type WeightedDays = policy.WeightedDays
pub type Weight = policy.Weight
pub type TripPrice = policy.TripPrice
pub type Credit = policy.Credit
pub type Money = history.Money
pub type Cost = history.Cost

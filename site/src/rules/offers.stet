// Who to ask to stand in during a plan.
import time { Date }
import ./branches
import ./company { Company, PersonId }
import ./cover { has_cover }
import ./plans { Plan }

// `depth` is that of the deepest department shared, and the days are counted among the plan's.
pub data Offer { key id: PersonId, depth: Int, days_uncovered: Int, days_in: Int }

spec fn is_better(one: Offer, other: Offer) -> Bool {
  if one.depth != other.depth { return one.depth > other.depth }
  if one.days_uncovered != other.days_uncovered { return one.days_uncovered < other.days_uncovered }
  if one.days_in != other.days_in { return one.days_in > other.days_in }
  one.id < other.id
}

// Only the plan's days matter, and not the stand-in that it has so far.
pub fn best(company: Company, person: PersonId, plan: Plan) -> List<Offer> {
  require person < company.people.size
  claim result.size <= 3
  claim every offer in result {
    offer.id < company.people.size and offer_for(company, person, plan, offer.id) == offer
  }

  claim every later in 0..result.size {
    every earlier in 0..later { is_better(result[earlier], result[later]) }
  }

  // Someone who could be offered is only left out for three who are better.
  claim every id in 0..company.people.size {
    if offer_for(company, person, plan, id) is some(other) and not result.has(other) {
      result.size == 3 and every offer in result { is_better(offer, other) }
    }
  }

  var offers = List<Offer>()
  for id in 0..company.people.size {
    invariant offers.all_distinct(offer => offer.id)
    invariant every offer in offers { offer.id < id }
    invariant every other in 0..id {
      if offer_for(company, person, plan, other) is some(offer) { offers.has(offer) }
    }

    if offer_for(company, person, plan, id) is some(offer) { offers.push(offer) }
  }

  offers.sort_by(offer => (-offer.depth, offer.days_uncovered, -offer.days_in, offer.id))
  offers.truncate(3)
  offers
}

fn offer_for(company: Company, person: PersonId, plan: Plan, id: PersonId) -> Offer? {
  require person < company.people.size, id < company.people.size

  // Just the other people who share a department, and are at work on one of the days.
  spec schedule = company.people[id].schedule
  claim (result is not none)
    == (id != person
      and branches.depth_shared(company, person, id) is not none
      and any day: Date { plan.includes(day) and not schedule.is_away(day) })
  claim if result is some(offer) {
    offer.id == id
      and offer.depth == branches.depth_shared(company, person, id)
      and offer.days_in == plan.days().count(day => not schedule.is_away(day))
  }

  if id == person { return none }
  depth = try branches.depth_shared(company, person, id)
  days = plan.days()
  days_in = days.count(day => not company.people[id].schedule.is_away(day))
  if days_in == 0 { return none }
  prove any day in days { plan.includes(day) and not schedule.is_away(day) }

  // This overrides whatever is saved for those days, such as the plan that's being edited.
  var if_chosen = company
  plan.carry_out(edit if_chosen, person, :colleague(id))
  Offer {
    id,
    depth,
    days_in,
    days_uncovered: days.count(day => not has_cover(if_chosen, person, day)),
  }
}

// The records that have yet to be finished, in the order that they're due.
import ../fixture { Place }

// What's chosen first: fields that aren't tied, then tied references that carry ties of their own,
// and then the other tied fields. Those are put off for as long as a value of the person's may yet
// arrive.
pub type Stage = untied | carrying | tied

pub type Agenda {
  waiting: [Deque<Place>; 3] = [Deque(), Deque(), Deque()],  // by the stage that they wait for
  pub readonly held_back: Set<Place> = Set(),  // parents that wait for a record to take a default
}

pub fn Agenda.new() -> Agenda { Agenda {} }

pub fn Agenda.postpone(edit self, place: Place, stage: Stage) {
  @waiting[Int(stage)].push_back(place)
}

pub fn Agenda.hold_back(edit self, parent: Place) { @held_back.add(parent) }

pub fn Agenda.release(edit self, parent: Place) {
  if @held_back.swap_remove(parent) { @postpone(parent, :untied) }
}

pub fn Agenda.pop(edit self) -> (Place, Stage)? {
  for stage in Stage.all {
    if @waiting[Int(stage)].pop_front() is some(place) { return (place, stage) }
  }

  // A default that no record has taken still has its parent finished.
  parent = copy try @held_back.keys().first()
  @release(parent)
  @pop()
}

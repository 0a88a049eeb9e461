// How past nights ended, kept by tag for players who slept through their dawn.
import shared_state { Queue, Table, Visitor }
import ./clients { Morning }
import ./run { RunId }

// A friends' wagon is forgotten once this many players have arrived in later ones.
const later_friends_to_forget = 1600

pub type Mornings {
  by_tag: Table<Text, Morning> = Table(),
  public_tags: Queue<Text> = Queue(),
  friends_tags: Queue<List<Text>> = Queue(),  // A list for each wagon, oldest first.
  friends_tag_count: Int = 0,
}

pub fn Mornings.new() -> Mornings { Mornings {} }

pub fn Mornings.visit(edit self, edit visitor: Visitor) {
  @by_tag.visit(edit visitor)
  @public_tags.visit(edit visitor)
  @friends_tags.visit(edit visitor)
}

pub fn Mornings.get(self, tag: Str) -> read Morning? { @by_tag.get(tag) }

// Keeps the mornings of a run that has just arrived, and forgets those that it outdates.
pub fn Mornings.record(edit self, run: RunId, arrivals: Map<Text, Morning>) {
  for tag, morning in arrivals { @by_tag.put(tag, morning) }
  match run {
    :public => {
      while @public_tags.pop_front() is some(tag) { @by_tag.remove(tag) }
      for tag in arrivals.keys() { @public_tags.push_back(tag) }
    }
    :friends(_) => {
      @friends_tags.push_back(arrivals.keys())
      @friends_tag_count += arrivals.size
      @forget_old_friends()
    }
  }
}

fn Mornings.forget_old_friends(edit self) {
  while @friends_tags.first() is some(oldest) {
    later = @friends_tag_count - oldest.size
    if later < later_friends_to_forget { return }
    for tag in oldest { @by_tag.remove(tag) }
    @friends_tags.pop_front()
    @friends_tag_count = later
  }
}

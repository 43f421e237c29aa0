// Every room's history. A room comes into being with its first post.
import ./feed { Change, Feed }
import ./refusal { Refusal }
import ./room { Action, Room }

const empty_room = Room.new()

pub shared port History = Rooms { commit, last_id, resume, next_change }

pub type Rooms { by_name: Map<Text, Room> = Map() }

pub fn Rooms.new() -> Rooms { Rooms {} }

fn Rooms.room(self, name: Str) -> read Room { @by_name.get(name) else empty_room }

// Takes a member's action, and returns the id of the change.
pub fn Rooms.commit(edit self, name: Str, member: Str, action: Action) -> Int fails Refusal {
  @room(name).check(member, action)
  @by_name.get_or_insert(name, Room.new()).apply(member, action)
}

pub fn Rooms.last_id(self, name: Str) -> Size { @room(name).last_id() }

pub fn Rooms.resume(self, name: Str, seen: Size) -> Feed fails Refusal {
  feed.resume(@room(name), seen)
}

pub fn Rooms.next_change(self, name: Str, edit place: Feed) -> Change? { place.next(@room(name)) }

// Decides who each record is compared with.
import ./record { Flaw, Record }

// Records are peers if they have the same label for each name in `by`. With no names, everyone is.
pub data Grouping { by: List<Text> }

// A group's labels, in the order that its grouping names them.
pub type Group = List<Text>

// A record, as one condition sees it.
pub data Member { group: Group, value: Int? }

pub fn Grouping.group_of(self, record: Record) -> Group fails Flaw {
  @by.map(name => record.label(name))
}

// Returns the known values in each member's group.
pub fn pool_values(members: [Member]) -> Map<Group, List<Int>> {
  var pools = Map<Group, List<Int>>()
  for member in members {
    edit pool = pools.get_or_insert(member.group, [])
    if member.value is some(value) { pool.push(value) }
  }

  pools
}

// Tells when a name is read before it's given a value, as far as one scope's text can show.
import ./python { Mention }

// Whether, the first time that `reading` runs, `binding` can't have run yet.
pub fn precedes(reading: Mention, binding: Mention) -> Bool {
  may_come_round =
    reading.branch is some(branch) and branch.end < binding.bound_at <= branch.loop_end
  reading.scope == binding.scope and reading.offset < binding.bound_at and not may_come_round
}

// Whether that's so each time that it runs, since no loop holds them both.
pub fn always_precedes(reading: Mention, binding: Mention) -> Bool {
  precedes(reading, binding)
    and not (reading.branch is some(around_reading)
      and binding.branch is some(around_binding)
      and around_reading.loop_end > 0
      and around_reading.loop_end == around_binding.loop_end)
}

// One spelling of a variable, or of one owner's attribute, in one scope.
data Key { name: Text, is_translated: Bool, scope: Int, is_attribute: Bool, owner: Text? }

fn key_of(mention: Mention, is_translated: Bool) -> Key {
  Key {
    name: mention.name,
    is_translated,
    scope: mention.scope,
    is_attribute: mention.role == :attribute,
    owner: mention.owner,
  }
}

pub type Reads { by_key: Map<Key, List<Mention>> = Map() }

pub fn Reads.new() -> Reads { Reads {} }

// Mentions have to be added in the text's order. One that reads no value is left out.
pub fn Reads.add(edit self, mention: Mention, is_translated: Bool) {
  if mention.action is :reads | :updates and mention.role is :variable | :attribute {
    @by_key.get_or_insert(key_of(mention, is_translated), []).push(mention)
  }
}

// Whether what the binding sets has to have had a value already.
pub fn Reads.come_before(self, binding: Mention, is_translated: Bool) -> Bool {
  @last_before(binding, is_translated) is not none
}

// Whether the binding's value is worked out from its old one, as in `x = x + 1`.
pub fn Reads.are_in_value(self, binding: Mention, is_translated: Bool) -> Bool {
  @last_before(binding, is_translated) is some(offset) and offset > binding.offset
}

fn Reads.last_before(self, binding: Mention, is_translated: Bool) -> Size? {
  all = try @by_key.get(key_of(binding, is_translated))
  earlier = all[..all.partition_point(each => each.offset < binding.bound_at)]
  earlier.last_where(each => precedes(each, binding))?.offset
}

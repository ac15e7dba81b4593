// Tells what's known about the thing before a dot, from how the program gives values to its name.
import ./python { Mention }

pub type Owners {
  pub readonly makers: Map<Text, Set<Text?>> = Map(),  // for each name, what its bindings call
  pub readonly imported: Set<Text> = Set(),
  assigned: Set<Text> = Set(),  // the variables that get a value in any other way
  filled: Set<Text> = Set(),    // `a`, if the program sets `a.b` or `a.b.c`
}

pub fn Owners.of(mentions: [Mention]) -> Owners {
  var owners = Owners {}
  for mention in mentions {
    if not mention.binds() { continue }
    owners.makers.get_or_insert(mention.name, Set()).add(mention.maker)
    if mention.action == :imports {
      owners.imported.add(mention.name)
    } else if mention.role != :attribute {
      owners.assigned.add(mention.name)
    } else if mention.root is some(root) {
      owners.filled.add(root)
    }
  }

  owners
}

// Whether an attribute, or the method that a label is passed to, plainly isn't the student's.
pub fn Owners.is_outside(self, mention: Mention) -> Bool {
  @is_imported(mention) or @is_builtin(mention)
}

// As in `math.pi`. In `a.b.c`, the program may have put an object of its own in `a`.
fn Owners.is_imported(self, mention: Mention) -> Bool {
  root = mention.root else return false
  @imported.has(root)
    and not @assigned.has(root)
    and (mention.owner == root or not @filled.has(root))
}

// Whether the owner is a string or one of Python's collections, as in `[].x`, or in `a.x` if `a` is
// only ever set as in `a = []`.
fn Owners.is_builtin(self, mention: Mention) -> Bool {
  owner = mention.owner else return false
  makers = @makers.get(owner) else return @is_builtin_type(owner)
  makers.all(maker => maker is some(name) and @is_builtin_type(name))
}

fn Owners.is_builtin_type(self, name: Str) -> Bool {
  name is "list" | "tuple" | "str" | "set" | "dict" and not @makers.has(name)
}

// Tells what's known about the thing before a dot, from how the program gives values to its name.
import ./makers { Makers }
import ./name_uses { Use }
import ./python { Mention }
import ./scopes { Scopes }

pub type Owners {
  // By name alone, so a name's variables and members count as one, in any scope and any spelling.
  pub readonly makers: Makers<Text> = Makers(),
  pub readonly imported: Set<Text> = Set(),
  assigned: Set<Text> = Set(),  // the variables that get a value in any other way
  filled: Set<Text> = Set(),    // `a`, if the program sets `a.b` or `a.b.c`
}

pub fn Owners.of(all: [Use]) -> Owners {
  var owners = Owners {}
  for use in all {
    mention = use.mention
    if not mention.binds() { continue }
    owners.makers.add(mention.name, mention)
    if mention.action == :imports {
      owners.imported.add(mention.name)
    } else if mention.role != :attribute {
      owners.assigned.add(mention.name)
    } else if mention.root is some(root) {
      owners.filled.add(root)
    }
  }

  owners
}

// The program's classes that the owner may have. That's known for `self.x`, `A.x` and `A().x`, and
// for `a.x` if `a` is only ever set as in `a = A()`.
pub fn Owners.classes_of(self, mention: Mention, scopes: Scopes) -> List<Int> {
  owner = mention.owner else return []
  if mention.follows_self() {
    class = scopes.class_around(mention.scope)
    return if scopes.is_class(class) { [class] } else { [] }
  }

  classes = scopes.classes_named(owner)
  if classes.is_empty() { @makers.classes_of(owner, scopes) } else { classes }
}

// Whether an attribute, or the method that a label is passed to, plainly isn't the student's.
pub fn Owners.is_outside(self, mention: Mention) -> Bool {
  @is_imported(mention) or @is_builtin(mention)
}

// As in `math.pi`. In `a.b.c`, the program may have put an object of its own in `a`.
fn Owners.is_imported(self, mention: Mention) -> Bool {
  root = mention.root else return false
  @imported.has(root)
    and not @assigned.has(root)
    and (mention.owner == root or not @filled.has(root))
}

// Whether the owner is a string or one of Python's collections, as in `[].x`, or in `a.x` if `a` is
// only ever set as in `a = []`.
fn Owners.is_builtin(self, mention: Mention) -> Bool {
  owner = mention.owner else return false
  @is_builtin_type(owner) or @makers.are_all(owner, maker => @is_builtin_type(maker))
}

fn Owners.is_builtin_type(self, name: Str) -> Bool {
  name is "list" | "tuple" | "str" | "set" | "dict" and not @makers.has(name)
}

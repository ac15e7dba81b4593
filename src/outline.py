"""Lists every name in a syntax tree, with its place, its role and its scope."""

import ast
import contextlib
import itertools
import re
import string
import unicodedata
from collections import namedtuple

from stet import Action, Branch, Call, Mention, Outline, Role, Scope

MODULE_SCOPE = 0
COMMENT_OR_WORD = re.compile(rb"#[^\r\n]*|([\w\x80-\xff]+)")
FUNCTIONS = (ast.FunctionDef, ast.AsyncFunctionDef, ast.Lambda)
LOOPS = (ast.For, ast.AsyncFor, ast.While)
COMPREHENSIONS = (ast.ListComp, ast.SetComp, ast.DictComp, ast.GeneratorExp)
LITERAL_TYPES = {
    ast.List: "list", ast.ListComp: "list", ast.Set: "set", ast.SetComp: "set",
    ast.Dict: "dict", ast.DictComp: "dict", ast.Tuple: "tuple", ast.JoinedStr: "str",
}

# What's around a node. `string_start` is that of the outermost f-string, if there's one. `loop_start` is
# that of the outermost loop in any scope, or else the program's end.
Context = namedtuple("Context", "scope branch statement string_start loop_start")

# What a mention does with its name. By default it does so at its own place, and in the scope that it's in.
# A bare one is an annotation with no value.
Effect = namedtuple("Effect", "action scope bound_at maker is_bare", defaults=[None, None, None, False])
READS = Effect(Action.reads)
ASSIGNS = Effect(Action.assigns)
IMPORTS = Effect(Action.imports)


def outline_of(tree, program):
    walk = Walk(program)
    walk.push([tree], walk.context)

    # This is a loop because a long chain of operators is deeper than Python can recurse.
    while walk.pending:
        node, context = walk.pending.pop()
        walk.context = context._replace(statement=node) if isinstance(node, ast.stmt) else context
        walk.add_names(node)
        walk.push_children(node)

    mentions = sorted(walk.mentions, key=lambda mention: mention.offset)
    return Outline(mentions=mentions, scopes=walk.scopes, has_star_import=walk.has_star_import)


def name_of(node):
    """`b` for `b` or `a.b`."""
    return getattr(node, "id", None) or getattr(node, "attr", None)


def last_name(node):
    """`b` for `b`, `a.b` or `a.b()`."""
    return name_of(node.func if isinstance(node, ast.Call) else node)


def literal_type(node):
    """`list` for `[a]`, and `str` for `"a"`."""
    is_string = isinstance(node, ast.Constant) and isinstance(node.value, str)
    return "str" if is_string else LITERAL_TYPES.get(type(node))


def root_of(node):
    """`a` for `a` or `a.b.c`."""
    while isinstance(node, ast.Attribute):
        node = node.value
    return getattr(node, "id", None)


def owner_and_root(node):
    """`b` and `a` for `a.b.c`, and only `b` for `a.b().c`."""
    if not isinstance(node, ast.Attribute):
        return None, None
    return last_name(node.value) or literal_type(node.value), root_of(node)


def super_class_of(callee):
    """`A` for `super(A, self).f`."""
    match callee:
        case ast.Attribute(value=ast.Call(func=ast.Name(id="super"), args=[first, *_])):
            return name_of(first)
    return None


def fields_filled_by(callee):
    """`a`, `b` and `c` for `"{a.x} {b:{c}}".format`."""
    match callee:
        case ast.Attribute(attr="format", value=ast.Constant(value=str(text))):
            return fields_in(text)
        case ast.Attribute(attr="format", value=ast.JoinedStr(values=parts)):
            return fields_in("".join(part.value for part in parts if isinstance(part, ast.Constant)))
    return set()


def fields_in(text):
    names, pending = set(), [text]
    while pending:
        with contextlib.suppress(ValueError):  # Python reports a bad field when the program runs.
            for _, field, specification, _ in string.Formatter().parse(pending.pop()):
                if field is not None:
                    names.add(unicodedata.normalize("NFKC", re.split(r"[.\[]", field)[0]))
                    pending.append(specification)
    return {name for name in names if name.isprintable()}  # A lone surrogate can't be sent as UTF-8.


def receiver_of(node):
    """`a` for `def f(a, b)` in a class."""
    if not isinstance(node, FUNCTIONS) or "staticmethod" in map(name_of, getattr(node, "decorator_list", [])):
        return None
    return next((parameter.arg for parameter in node.args.posonlyargs + node.args.args), None)


def parts_to_skip(node):
    """The runs of a node's children that don't always run when it does."""
    match node:
        case ast.While():
            return [[node.test, *node.body], node.orelse]
        case ast.If() | ast.For() | ast.AsyncFor():
            return [node.body, node.orelse]
        case ast.Try() | ast.TryStar():
            return [node.body, *([handler] for handler in node.handlers), node.orelse]
        case ast.match_case():
            return [[node.guard, *node.body]]
        case ast.IfExp():
            return [[node.body], [node.orelse]]
        case ast.BoolOp():
            return [node.values[1:]]
    return []


class Walk:
    def __init__(self, program):
        self.program = program
        self.pending = []  # the nodes still to visit, each with its context
        self.mentions = []
        self.scopes = [
            Scope(parent=None, start=0, branch=None, is_class=False, name=None, bases=[], base_roots=[], receiver=None)
        ]
        self.comprehensions, self.has_star_import = set(), False
        self.target_actions = {}  # for each target that does other than assign
        self.called = set()
        self.context = Context(
            scope=MODULE_SCOPE, branch=None, statement=None, string_start=None, loop_start=len(program.encoded)
        )

    def start(self, node):
        return self.program.offset(node.lineno, node.col_offset)

    def end(self, node):
        return self.program.offset(node.end_lineno, node.end_col_offset)

    def offset_of(self, node):
        """Whatever is in an f-string has the string's place."""
        return self.start(node) if self.context.string_start is None else self.context.string_start

    def word_at(self, start, skip=0):
        """ast has no place for most names, so this finds the one that's `skip` words after `start`."""
        if self.context.string_start is not None:
            return self.context.string_start
        words = (match for match in COMMENT_OR_WORD.finditer(self.program.encoded, start) if match[1])
        return next(itertools.islice(words, skip, None)).start()

    def add(self, name, role, offset, effect=READS, *, is_called=False, dotted=None, call=None):
        context = self.context
        in_string = context.string_start is not None
        bound_at = offset if effect.bound_at is None or in_string else effect.bound_at
        owner, root = owner_and_root(dotted)
        mention = Mention(
            name=name,
            offset=offset,
            role=role,
            action=effect.action,
            scope=context.scope if effect.scope is None else effect.scope,
            branch=context.branch,
            bound_at=bound_at,
            seen_from=len(self.program.encoded) if effect.is_bare else min(bound_at, context.loop_start),
            in_string=in_string,
            is_called=is_called,
            owner=owner,
            root=root,
            maker=effect.maker,
            call=call,
        )
        self.mentions.append(mention)

    def add_operand(self, node, name, role, offset):
        if not isinstance(node.ctx, ast.Store):
            return self.add(name, role, offset, is_called=node in self.called, dotted=node)

        bound_at = maker = None
        match self.context.statement:
            case _ if self.context.scope in self.comprehensions:
                bound_at = 0
            case ast.Assign(value=ast.Call() as value, targets=targets) if node in targets:
                bound_at, maker = self.end(value), last_name(value)
            case ast.Assign(value=value, targets=targets) if node in targets:
                bound_at, maker = self.end(value), literal_type(value)
            case ast.For(iter=value) | ast.AsyncFor(iter=value) | ast.Assign(value=value) | ast.AnnAssign(value=value):
                bound_at = value and self.end(value)
        action = self.target_actions.get(node, Action.assigns)
        is_bare = isinstance(self.context.statement, ast.AnnAssign) and not self.context.statement.value
        self.add(name, role, offset, Effect(action, bound_at=bound_at, maker=maker, is_bare=is_bare), dotted=node)

    def add_names(self, node):
        match node:
            case ast.Name(id=name):
                self.add_operand(node, name, Role.variable, self.word_at(self.start(node)))
            case ast.Attribute(attr=name):
                self.add_operand(node, name, Role.attribute, self.word_at(self.end(node.value)))
            case ast.Assign(targets=targets, value=ast.Lambda()):
                self.target_actions.update(dict.fromkeys(targets, Action.defines))
            case ast.AnnAssign(target=target, value=ast.Lambda()):
                self.target_actions[target] = Action.defines
            case ast.AugAssign(target=target):
                self.target_actions[target] = Action.updates
            case ast.AnnAssign(target=target, value=None) if not self.scopes[self.context.scope].is_class:
                self.target_actions[target] = Action.annotates  # In a class, it may be a field.
            case ast.arg(arg=name):
                self.add(name, Role.parameter, self.word_at(self.start(node)), ASSIGNS)
            case ast.FunctionDef(name=name) | ast.AsyncFunctionDef(name=name) | ast.ClassDef(name=name):
                offset = self.word_at(self.start(node), skip=2 if isinstance(node, ast.AsyncFunctionDef) else 1)
                self.add(name, Role.variable, offset, Effect(Action.defines, bound_at=self.end(node)))
            case ast.ExceptHandler(name=str(name)):
                self.add(name, Role.variable, self.word_at(self.end(node.type), skip=1), ASSIGNS)
            case ast.NamedExpr(target=target):
                scope = self.context.scope
                while scope in self.comprehensions:
                    scope = self.scopes[scope].parent
                action = Action.defines if isinstance(node.value, ast.Lambda) else Action.assigns
                effect = Effect(action, scope=scope, bound_at=self.end(node))
                self.add(target.id, Role.variable, self.word_at(self.start(target)), effect)
            case ast.Global(names=names) | ast.Nonlocal(names=names):
                action = Action.declares_global if isinstance(node, ast.Global) else Action.declares_nonlocal
                for index, name in enumerate(names):
                    self.add(name, Role.variable, self.word_at(self.start(node), skip=1 + index), Effect(action))
            case ast.Call(func=callee) | ast.MatchClass(cls=callee):
                self.called.add(callee)
                self.add_labels(node, callee)
            case ast.Import() | ast.ImportFrom():
                self.add_imports(node)
            case ast.MatchAs(name=str(name), pattern=ast.pattern() as pattern):
                self.add(name, Role.variable, self.word_at(self.end(pattern), skip=1), ASSIGNS)
            case ast.MatchMapping(rest=str(name), patterns=[*_, last]):
                self.add(name, Role.variable, self.word_at(self.end(last)), ASSIGNS)
            case ast.MatchAs(name=str(name)) | ast.MatchStar(name=str(name)) | ast.MatchMapping(rest=str(name)):
                self.add(name, Role.variable, self.word_at(self.start(node)), ASSIGNS)
            case _ if isinstance(node, getattr(ast, "type_param", ())):  # from Python 3.12
                self.add(node.name, Role.variable, self.word_at(self.start(node)), ASSIGNS)

        if isinstance(node, ast.ClassDef):
            self.add_labels(node, None)

    def add_labels(self, node, callee):
        if isinstance(node, ast.MatchClass):
            before = [node.cls, *node.patterns][-1:] + node.kwd_patterns
            for name, previous in zip(node.kwd_attrs, before):
                self.add(name, Role.attribute, self.word_at(self.end(previous)), dotted=ast.Attribute(node.cls, name))
            return

        labels = [keyword for keyword in node.keywords if keyword.arg]
        if not labels:
            return

        call = Call(
            callee=name_of(callee),
            head=self.head_of(callee),
            super_class=super_class_of(callee),
            first_argument=name_of(node.args[0]) if getattr(node, "args", None) else None,
            fields=list(fields_filled_by(callee)),
        )
        for label in labels:
            self.add(label.arg, Role.label, self.word_at(self.start(label)), dotted=callee, call=call)

    def head_of(self, callee):
        """The offset of `a`, for `a` or `a.b`."""
        match callee:
            case (ast.Name() as head) | ast.Attribute(value=ast.Name() as head):
                return self.offset_of(head)
        return None

    def add_imports(self, node):
        if getattr(node, "module", None):
            for index, name in enumerate(node.module.split(".")):
                self.add(name, Role.imported, self.word_at(self.start(node), skip=1 + index))

        for alias in node.names:
            self.has_star_import |= alias.name == "*"
            path = [] if alias.name == "*" else alias.name.split(".")
            for index, name in enumerate(path):
                effect = IMPORTS if index == 0 and not alias.asname else READS
                self.add(name, Role.imported, self.word_at(self.start(alias), skip=index), effect)
            if alias.asname:
                self.add(alias.asname, Role.variable, self.word_at(self.start(alias), skip=len(path) + 1), IMPORTS)

    def push(self, nodes, context):
        self.pending.extend((node, context) for node in nodes if node)

    def branch_of(self, node, part):
        # The test of `a if b else c` runs before the code on its left, as a loop's last line may.
        loop_end = self.end(node) if isinstance(node, (*LOOPS, ast.IfExp)) else 0
        around = self.context.branch
        return Branch(end=self.end(part[-1]), loop_end=max(loop_end, around.loop_end if around else 0))

    def new_scope(self, node):
        bases = getattr(node, "bases", [])
        scope = Scope(
            parent=self.context.scope,
            start=self.offset_of(node),
            branch=self.context.branch,
            is_class=isinstance(node, ast.ClassDef),
            name=getattr(node, "name", None),
            bases=[last_name(base) for base in bases],
            base_roots=[root_of(base) for base in bases],
            receiver=receiver_of(node) if self.scopes[self.context.scope].is_class else None,
        )
        self.scopes.append(scope)
        return len(self.scopes) - 1

    def push_children(self, node):
        """Defaults, annotations, decorators, bases and a first iterable belong to the outer scope."""
        if isinstance(node, (ast.Name, ast.Constant)):
            return  # These are most of the nodes, and have no names below them.

        outer, inner, scope = list(ast.iter_child_nodes(node)), [], None
        if isinstance(node, ast.JoinedStr) and self.context.string_start is None:
            self.context = self.context._replace(string_start=self.start(node))
        elif isinstance(node, (*LOOPS, ast.IfExp)) and self.context.string_start is None:
            start = self.end(node.iter) if hasattr(node, "iter") else self.start(node)
            self.context = self.context._replace(loop_start=min(self.context.loop_start, start))
        elif isinstance(node, ast.arg):
            outer = []
        elif isinstance(node, ast.NamedExpr):
            outer = [node.value]
        elif isinstance(node, ast.ClassDef):
            scope, inner = self.new_scope(node), node.body
        elif isinstance(node, FUNCTIONS):
            parameters = [child for child in ast.iter_child_nodes(node.args) if isinstance(child, ast.arg)]
            body = node.body if isinstance(node.body, list) else [node.body]
            scope, inner = self.new_scope(node), parameters + body
            outer = [child for child in outer if child is not node.args]
            outer += node.args.defaults + node.args.kw_defaults + [each.annotation for each in parameters]
        elif isinstance(node, COMPREHENSIONS):
            first = node.generators[0]
            scope, inner = self.new_scope(node), [child for child in outer if child is not first]
            outer, inner = [first.iter], inner + [first.target, *first.ifs]
            self.comprehensions.add(scope)

        inside = set(inner)
        for part in filter(None, parts_to_skip(node) if self.context.string_start is None else []):
            self.push(part, self.context._replace(branch=self.branch_of(node, part)))
            inside.update(part)
        self.push((child for child in outer if child not in inside), self.context)
        if inner:
            self.push(inner, self.context._replace(scope=scope, branch=None))

"""Lists every name in a syntax tree, with its place, its role and its scope."""

import ast
import itertools
import re

from stet import Mention, Outline, Role, Scope

MODULE_SCOPE = 0
COMMENT_OR_WORD = re.compile(rb"#[^\r\n]*|([\w\x80-\xff]+)")
FUNCTIONS = (ast.FunctionDef, ast.AsyncFunctionDef, ast.Lambda)
COMPREHENSIONS = (ast.ListComp, ast.SetComp, ast.DictComp, ast.GeneratorExp)


def outline_of(tree, program):
    walk = Walk(program)
    walk.push([tree], MODULE_SCOPE)

    # This is a loop because a long chain of operators is deeper than Python can recurse.
    while walk.pending:
        node, walk.scope, walk.string_start = walk.pending.pop()
        walk.add_names(node)
        walk.push_children(node)

    mentions = [
        mention._replace(scope=MODULE_SCOPE)
        if mention.role == Role.variable and (mention.scope, mention.name) in walk.globals
        else mention
        for mention in walk.mentions
    ]
    return Outline(sorted(mentions, key=lambda mention: mention.offset), walk.scopes)


class Walk:
    def __init__(self, program):
        self.program = program
        self.pending, self.mentions = [], []
        self.scopes = [Scope(None, False)]
        self.comprehensions, self.globals = set(), set()
        self.scope, self.string_start = MODULE_SCOPE, None

    def start(self, node):
        return self.program.offset(node.lineno, node.col_offset)

    def end(self, node):
        return self.program.offset(node.end_lineno, node.end_col_offset)

    def add(self, name, role, start, skip=0, binds=False, scope=None, callee=None):
        """ast has no place for most names, so `name` is found `skip` words after `start`."""
        in_string = self.string_start is not None
        if in_string:
            offset = self.string_start
        else:
            words = (match for match in COMMENT_OR_WORD.finditer(self.program.encoded, start) if match[1])
            offset = next(itertools.islice(words, skip, None)).start()
        scope = self.scope if scope is None else scope
        self.mentions.append(Mention(name, offset, role, binds, scope, in_string, callee))

    def add_names(self, node):
        match node:
            case ast.Name(id=name, ctx=context):
                self.add(name, Role.variable, self.start(node), binds=isinstance(context, ast.Store))
            case ast.Attribute(attr=name, ctx=context):
                self.add(name, Role.attribute, self.end(node.value), binds=isinstance(context, ast.Store))
            case ast.arg(arg=name):
                self.add(name, Role.parameter, self.start(node), binds=True)
            case ast.FunctionDef(name=name) | ast.ClassDef(name=name):
                self.add(name, Role.variable, self.start(node), skip=1, binds=True)
            case ast.AsyncFunctionDef(name=name):
                self.add(name, Role.variable, self.start(node), skip=2, binds=True)
            case ast.ExceptHandler(name=str(name)):
                self.add(name, Role.variable, self.end(node.type), skip=1, binds=True)
            case ast.NamedExpr(target=target):
                scope = self.scope
                while scope in self.comprehensions:
                    scope = self.scopes[scope].parent
                self.add(target.id, Role.variable, self.start(target), binds=True, scope=scope)
            case ast.Global(names=names) | ast.Nonlocal(names=names):
                for index, name in enumerate(names):
                    self.add(name, Role.variable, self.start(node), skip=1 + index)
                if isinstance(node, ast.Global):
                    self.globals.update((self.scope, name) for name in names)
            case ast.Call(func=callee) | ast.MatchClass(cls=callee):
                self.add_labels(node, getattr(callee, "id", None) or getattr(callee, "attr", None))
            case ast.Import() | ast.ImportFrom():
                self.add_imports(node)
            case ast.MatchAs(name=str(name), pattern=ast.pattern() as pattern):
                self.add(name, Role.variable, self.end(pattern), skip=1, binds=True)
            case ast.MatchMapping(rest=str(name), patterns=[*_, last]):
                self.add(name, Role.variable, self.end(last), binds=True)
            case ast.MatchAs(name=str(name)) | ast.MatchStar(name=str(name)) | ast.MatchMapping(rest=str(name)):
                self.add(name, Role.variable, self.start(node), binds=True)
            case _ if isinstance(node, getattr(ast, "type_param", ())):  # from Python 3.12
                self.add(node.name, Role.variable, self.start(node), binds=True)

        if isinstance(node, ast.ClassDef):
            self.add_labels(node, None)

    def add_labels(self, node, callee):
        if isinstance(node, ast.MatchClass):
            before = [node.cls, *node.patterns][-1:] + node.kwd_patterns
            for name, previous in zip(node.kwd_attrs, before):
                self.add(name, Role.attribute, self.end(previous))
            return

        for keyword in node.keywords:
            if keyword.arg:
                self.add(keyword.arg, Role.label, self.start(keyword), callee=callee)

    def add_imports(self, node):
        if getattr(node, "module", None):
            for index, name in enumerate(node.module.split(".")):
                self.add(name, Role.imported, self.start(node), skip=1 + index)

        for alias in node.names:
            path = [] if alias.name == "*" else alias.name.split(".")
            for index, name in enumerate(path):
                self.add(name, Role.imported, self.start(alias), skip=index, binds=index == 0 and not alias.asname)
            if alias.asname:
                self.add(alias.asname, Role.variable, self.start(alias), skip=len(path) + 1, binds=True)

    def push(self, nodes, scope):
        self.pending.extend((node, scope, self.string_start) for node in nodes if node is not None)

    def new_scope(self, is_class=False):
        self.scopes.append(Scope(self.scope, is_class))
        return len(self.scopes) - 1

    def push_children(self, node):
        """Defaults, annotations, decorators, bases and a first iterable belong to the outer scope."""
        outer, inner, scope = list(ast.iter_child_nodes(node)), [], None
        if isinstance(node, ast.JoinedStr) and self.string_start is None:
            self.string_start = self.start(node)
        elif isinstance(node, ast.arg):
            outer = []
        elif isinstance(node, ast.NamedExpr):
            outer = [node.value]
        elif isinstance(node, ast.ClassDef):
            scope, inner = self.new_scope(is_class=True), node.body
        elif isinstance(node, FUNCTIONS):
            parameters = [child for child in ast.iter_child_nodes(node.args) if isinstance(child, ast.arg)]
            body = node.body if isinstance(node.body, list) else [node.body]
            scope, inner = self.new_scope(), parameters + body
            outer = [child for child in outer if child is not node.args]
            outer += node.args.defaults + node.args.kw_defaults + [each.annotation for each in parameters]
        elif isinstance(node, COMPREHENSIONS):
            first = node.generators[0]
            scope, inner = self.new_scope(), [child for child in outer if child is not first]
            outer, inner = [first.iter], inner + [first.target, *first.ifs]
            self.comprehensions.add(scope)

        inside = set(inner)
        self.push((child for child in outer if child not in inside), self.scope)
        self.push(inner, scope)

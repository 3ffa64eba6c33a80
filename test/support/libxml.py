"""Evaluates XPath with libxml2. The file that's named has lines of fields between tabs:

    document  XML
    query     CONTEXT  EXPRESSION  PREFIX=URI PREFIX=URI ...

For each query, this prints the nodes that it selects. Nodes are numbered in document order.
"""
import os
import sys
from ctypes import CDLL, POINTER, Structure, c_char_p, c_int, c_void_p


class Node(Structure):
    _fields_ = [("private", c_void_p), ("type", c_int)] + [
        (field, c_void_p)
        for field in "name children last parent next prev doc ns content properties".split()
    ]


class NodeSet(Structure):
    _fields_ = [("size", c_int), ("capacity", c_int), ("nodes", POINTER(c_void_p))]


class Result(Structure):
    _fields_ = [("type", c_int), ("set", POINTER(NodeSet))]


ELEMENT, DOCUMENT = 1, 9
try:
    library = CDLL("libxml2.so.2")
except OSError:
    with open(os.environ["SKIP_FILE"], "w") as reason:
        reason.write("libxml2 isn't installed")
    print("skipped")
    sys.exit()


def declare(name, result, *parameters):
    function = getattr(library, name)
    function.restype, function.argtypes = result, parameters
    return function


parse = declare("xmlParseDoc", c_void_p, c_char_p)
new_context = declare("xmlXPathNewContext", c_void_p, c_void_p)
free_context = declare("xmlXPathFreeContext", None, c_void_p)
bind = declare("xmlXPathRegisterNs", c_int, c_void_p, c_char_p, c_char_p)
evaluate = declare("xmlXPathNodeEval", POINTER(Result), c_void_p, c_char_p, c_void_p)


def in_order(address):
    """Yields a node and its later siblings, each followed by all that it holds."""
    while address:
        yield address
        node = Node.from_address(address)
        if node.type == ELEMENT:
            yield from in_order(node.properties)
        if node.type in (ELEMENT, DOCUMENT):
            yield from in_order(node.children)
        address = node.next


def answer(nodes, context_index, expression, bindings):
    context = new_context(nodes[0])
    for binding in bindings.split():
        bind(context, *binding.split(b"=", 1))
    result = evaluate(nodes[int(context_index)], expression, context)
    free_context(context)
    if not result:
        return "error"
    found = result.contents.set
    addresses = found.contents.nodes[: found.contents.size] if found else []
    return " ".join(map(str, sorted(map(nodes.index, addresses))))


with open(sys.argv[1], "rb") as lines:
    for line in lines:
        kind, *fields = line.rstrip(b"\n").split(b"\t")
        if kind == b"document":
            nodes = list(in_order(parse(fields[0])))
        else:
            print(answer(nodes, *fields))

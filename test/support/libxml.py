"""Evaluates XPath with libxml2. The file that's named has lines of fields between tabs:

    document  XML  NUMBER NUMBER ...
    query     CONTEXT  EXPRESSION  PREFIX=URI PREFIX=URI ...

An expression is percent-encoded, since its strings may hold tabs and line breaks.
For each query, this prints what it yields, as Value.describe does.
The numbers stand for the document's nodes, in order, apart from its namespace nodes.
Documents are parsed as docs/engines.md says, unless --unexpanded follows the file's name.
"""
import math
import os
import struct
import sys
from ctypes import CDLL, POINTER, Structure, c_char_p, c_double, c_int, c_void_p
from urllib.parse import unquote_to_bytes


class Node(Structure):
    _fields_ = [("private", c_void_p), ("type", c_int)] + [
        (field, c_void_p)
        for field in "name children last parent next prev doc ns content properties".split()
    ]


class NodeSet(Structure):
    _fields_ = [("size", c_int), ("capacity", c_int), ("nodes", POINTER(c_void_p))]


class Result(Structure):
    _fields_ = [
        ("type", c_int),
        ("set", POINTER(NodeSet)),
        ("boolean", c_int),
        ("number", c_double),
        ("string", c_char_p),
    ]


ELEMENT, DOCUMENT = 1, 9
BOOLEAN, NUMBER, STRING = 2, 3, 4
XML_PARSE_NOENT, XML_PARSE_NOCDATA = 1 << 1, 1 << 14
OPTIONS = 0 if "--unexpanded" in sys.argv[2:] else XML_PARSE_NOENT | XML_PARSE_NOCDATA
try:
    library = CDLL("libxml2.so.2")
except OSError:
    with open(os.environ["SKIP_FILE"], "w") as reason:
        reason.write("libxml2 isn't installed")
    print("skipped")
    sys.exit()


def declare(name, result, *parameters):
    function = getattr(library, name)
    function.restype, function.argtypes = result, parameters
    return function


parse = declare("xmlReadDoc", c_void_p, c_char_p, c_char_p, c_char_p, c_int)
new_context = declare("xmlXPathNewContext", c_void_p, c_void_p)
free_context = declare("xmlXPathFreeContext", None, c_void_p)
bind = declare("xmlXPathRegisterNs", c_int, c_void_p, c_char_p, c_char_p)
evaluate = declare("xmlXPathNodeEval", POINTER(Result), c_void_p, c_char_p, c_void_p)


def in_order(address):
    """Yields a node and its later siblings, each followed by all that it holds."""
    while address:
        yield address
        node = Node.from_address(address)
        if node.type == ELEMENT:
            yield from in_order(node.properties)
        if node.type in (ELEMENT, DOCUMENT):
            yield from in_order(node.children)
        address = node.next


def answer(nodes, context_number, expression, bindings):
    context = new_context(nodes[0])
    for binding in bindings.split():
        bind(context, *binding.split(b"=", 1))
    result = evaluate(nodes[int(context_number)], unquote_to_bytes(expression), context)
    free_context(context)
    return describe(nodes, result.contents) if result else "error"


def describe(nodes, result):
    if result.type == BOOLEAN:
        return "boolean true" if result.boolean else "boolean false"
    if result.type == NUMBER:
        (bits,) = struct.unpack("Q", struct.pack("d", result.number))
        return "number NaN" if math.isnan(result.number) else f"number {bits}"
    if result.type == STRING:
        return "string " + result.string.decode()
    numbers = {address: number for number, address in nodes.items()}
    found = result.set
    addresses = found.contents.nodes[: found.contents.size] if found else []
    return "nodes " + " ".join(map(str, sorted(map(numbers.get, addresses))))


sys.stdout.reconfigure(encoding="utf-8")
with open(sys.argv[1], "rb") as lines:
    for line in lines:
        kind, *fields = line.rstrip(b"\n").split(b"\t")
        if kind == b"document":
            document = parse(fields[0], None, None, OPTIONS)
            nodes = dict(zip(map(int, fields[1].split()), in_order(document)))
        else:
            print(answer(nodes, *fields))

// Evaluates XPath with Java's built-in engine. It reads and prints just what libxml.py does.

import static java.nio.charset.StandardCharsets.UTF_8;

import java.io.PrintStream;
import java.io.StringReader;
import java.net.URLDecoder;
import java.nio.file.Files;
import java.nio.file.Path;
import java.util.ArrayList;
import java.util.Iterator;
import java.util.List;
import javax.xml.namespace.NamespaceContext;
import javax.xml.parsers.DocumentBuilderFactory;
import javax.xml.xpath.XPath;
import javax.xml.xpath.XPathExpressionException;
import javax.xml.xpath.XPathFactory;
import javax.xml.xpath.XPathNodes;
import org.w3c.dom.NamedNodeMap;
import org.w3c.dom.Node;
import org.xml.sax.InputSource;

public class Evaluate {
  // The latest document's nodes, and the number that stands for each.
  static final List<Node> nodes = new ArrayList<>();
  static List<String> numbers;

  public static void main(String[] arguments) throws Exception {
    var parsers = DocumentBuilderFactory.newInstance();
    parsers.setNamespaceAware(true);
    parsers.setCoalescing(true);
    var parser = parsers.newDocumentBuilder();
    var engine = XPathFactory.newInstance().newXPath();
    var out = new PrintStream(System.out, false, UTF_8);
    for (String line : Files.readAllLines(Path.of(arguments[0]))) {
      String[] fields = line.split("\t", -1);
      if (fields[0].equals("document")) {
        nodes.clear();
        collect(parser.parse(new InputSource(new StringReader(fields[1]))));
        numbers = List.of(fields[2].split(" "));
      } else {
        engine.setNamespaceContext(new Bindings(fields[3]));
        String expression = URLDecoder.decode(fields[2], UTF_8);
        out.println(answer(engine, expression, nodes.get(numbers.indexOf(fields[1]))));
      }
    }
    out.flush();
  }

  // Adds a node, and then all that it holds. Java keeps attributes in the order of their names.
  static void collect(Node node) {
    nodes.add(node);
    NamedNodeMap attributes = node.getAttributes();
    for (int at = 0; attributes != null && at < attributes.getLength(); at++) {
      if (!attributes.item(at).getNodeName().startsWith("xmlns")) nodes.add(attributes.item(at));
    }
    for (Node child = node.getFirstChild(); child != null; child = child.getNextSibling()) {
      collect(child);
    }
  }

  static String answer(XPath engine, String expression, Node context) {
    try {
      Object value = engine.evaluateExpression(expression, context).value();
      if (value instanceof XPathNodes found) {
        var places = new ArrayList<Integer>();
        for (Node node : found) places.add(nodes.indexOf(node));
        return "nodes " + String.join(" ", places.stream().sorted().map(numbers::get).toList());
      }
      if (value instanceof Double number) {
        if (number.isNaN()) return "number NaN";
        return "number " + Long.toUnsignedString(Double.doubleToLongBits(number));
      }
      return (value instanceof Boolean ? "boolean " : "string ") + value;
    } catch (XPathExpressionException | RuntimeException | StackOverflowError error) {
      return "error";
    }
  }

  record Bindings(String pairs) implements NamespaceContext {
    public String getNamespaceURI(String prefix) {
      for (String pair : pairs.split(" ")) {
        if (pair.startsWith(prefix + "=")) return pair.substring(prefix.length() + 1);
      }
      return "";
    }

    public String getPrefix(String uri) { throw new UnsupportedOperationException(); }

    public Iterator<String> getPrefixes(String uri) { throw new UnsupportedOperationException(); }
  }
}

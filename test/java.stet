// Runs queries through Java's built-in engine, just as they're built.

import exec
import io
import ./support/batch { Batch }
import ./support/examples/all { add_examples }

fn main() -> u8 {
  // Running a source file needs the compiler too.
  if exec.which("java") is none or exec.which("javac") is none {
    skip_file = Env.get("SKIP_FILE") else panic("stet test sets it")
    io.save("{skip_file}", "no JDK is installed")
    return 0
  }

  // By default, Java refuses an expression with more than 10 groups or 100 operators.
  var long = Batch()
  long.add_families()
  long.save("tmp/java_long_cases.txt")
  without_limits = exec.output("""
    java -Djdk.xml.xpathExprGrpLimit=0 -Djdk.xml.xpathExprOpLimit=0
    test/support/Evaluate.java tmp/java_long_cases.txt
    """)

  var others = Batch()
  others.add_matches()
  add_examples(edit others)
  others.save("tmp/java_cases.txt")
  with_limits = exec.output("java test/support/Evaluate.java tmp/java_cases.txt")

  results = [long.agrees_with(without_limits.lines()), others.agrees_with(with_limits.lines())]
  if results.all(agrees => agrees) { 0 } else { 1 }
}

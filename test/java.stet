// Runs queries through Java's built-in engine, just as they're built.

import exec
import io
import ./support/comparison { Comparison }
import ./support/examples { add_examples }

fn main() -> u8 {
  // Running a source file needs the compiler too.
  if exec.which("java") is none or exec.which("javac") is none {
    skip_file = Env.get("SKIP_FILE") else panic("stet test sets it")
    io.save("{skip_file}", "no JDK is installed")
    return 0
  }

  var comparison = Comparison()
  comparison.add_fragile_queries()
  add_examples(edit comparison)

  comparison.save("tmp/java_cases.txt")
  output = exec.output("java test/support/Evaluate.java tmp/java_cases.txt")
  if comparison.agrees_with(output.lines()) { 0 } else { 1 }
}

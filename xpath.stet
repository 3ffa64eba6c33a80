// Builds XPath 1.0 expressions from typed steps and tests.

pub module

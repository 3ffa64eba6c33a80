// Builds XPath 1.0 expressions from typed steps and tests.
//
// A method that returns its own type takes `self`, so that a long chain copies nothing. One that
// returns another type only reads it, so that a caller can use a value twice without a warning.

pub module

part api/node_tests, api/nodes, api/positions, api/strings, api/numbers, api/booleans
part api/matches, api/match_options, api/claim_terms

import ./core/falling_back
import ./core/folding
import ./core/joining
import ./core/leaves { Place }
import ./core/names { checked_name }
import ./core/namespaces
import ./core/output
import ./core/problem
import ./core/scopes
import ./core/spacing
import ./core/tree { Condition, Expr, Operator, Route, Stage, Step, operation }
import ./core/value_list { ValueList }
import ./core/writer

// Why a call was refused.
pub type Problem = problem.Problem

// A kind of node that has no children and no attributes.
pub type Leaf = tree.Leaf

// What `build` returns.
pub type Query = output.Query

// What a query yields, which some engines have to be told.
pub type ResultType = tree.ResultType

// The direction of a step. These are XPath's thirteen axes.
pub type Axis = tree.Axis

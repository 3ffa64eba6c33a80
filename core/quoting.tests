test "text with at most one kind of mark is one literal" {
  expect quote("") == "''"
  expect quote("café") == "'café'"
  expect quote("it's") == `"it's"`
  expect quote(`say "no"`) == `'say "no"'`
}

test "text with both kinds of mark is joined from pieces" {
  expect quote(`'"`) == `concat("'", '"')`
  expect quote(`it's "no"`) == `concat("it's ", '"no"')`
  expect quote(`é"'é'"é`) == `concat('é"', "'é'", '"é')`
}

test "text that looks like XPath stays inside its literals" {
  expect quote(`'] | //*["`) == `concat("'] | //*[", '"')`
}

test "backslashes, entities and line breaks are left alone" {
  expect quote("\\ &amp;\r\n") == "'\\ &amp;\r\n'"
}

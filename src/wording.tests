const heading = "Traceback (most recent call last):\n"

fn call(code: Str) -> Text { "  File \"shop.py\", line 3, in total\n    {code}\n" }

test "a traceback is summed up by what was raised" {
  expect headline("{heading}{call("assert total == 3")}AssertionError") == "AssertionError"
  expect headline("{heading}{call(`print("Error: no", prices[id])`)}KeyError: 3") == "KeyError: 3"
}

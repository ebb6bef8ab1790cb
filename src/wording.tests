const heading = "Traceback (most recent call last):\n"

fn call(code: Str) -> Text { "  File \"shop.py\", line 3, in total\n    {code}\n" }

test "a traceback is summed up by what was raised" {
  expect headline("{heading}{call("assert total == 3")}AssertionError") == "AssertionError"
  expect headline("{heading}{call(`print("Error: no", prices[id])`)}KeyError: 3") == "KeyError: 3"
}

table Code | text: Str {
  plain    | "total += price"
  message  | `print("Error: no price")`
  raising  | `raise Exception("error: none")`
  lone     | "price"
}

table Raised | text: Str {
  described  | "KeyError: 'price'"
  bare       | "AssertionError"
  unusual    | "KeyboardInterrupt"
  dotted     | "shop.models.Item.DoesNotExist: no such item"
}

fn traceback(calls: [Code], raised: Raised) -> Text {
  "{heading}{calls.map(code => call(code.text)).join("")}{raised.text}\n"
}

test "whatever code it shows, a chain of tracebacks is summed up by the last thing raised" (
  handled: List<(List<Code>, Raised)>,
  calls: List<Code>,
  raised: Raised,
) {
  chain = handled.map(((its_calls, its_error)) => traceback(its_calls, its_error))
    + [traceback(calls, raised)]
  output = chain.join("\nDuring handling of the above exception, another exception occurred:\n\n")
  expect headline("$ python shop.py\nLoading\n{output}$ \n") == raised.text
}

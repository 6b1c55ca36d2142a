// What every question does with an answer that's blank or isn't text.
import server/scenarios
import ./helpers { find_question, next_question, run_session, size_question, with_acme }

const prefix_question = "Routing prefix (blank to go back):\n"

test "a size or a prefix that isn't UTF-8 is told so, and asked for again" with scenarios {
  (typed, question, ending) = each(
    ("12345678\n01100001 as ", size_question, "\n"),
    ("12345678\n5 as p", size_question, ".ach\n"),
    ("add\n", prefix_question, "\n"),
  )
  with_acme(() => {
    output = run_session(concat([typed, [0xff], ending])).stdout
    expect output.ends_with("{question}That isn't UTF-8 text.\n{question}")
  })
}

test "a line of only spaces is a blank answer" with scenarios {
  (choice, expected) = each(
    ("12345678", size_question),
    ("add", prefix_question),
    ("find", find_question),
    ("next", next_question),
    ("list", "(blank for 2027-01-07):\nBatches settling on 2027-01-07:\nNone.\n"),
  )
  with_acme(() => {
    expect run_session("{choice}\n   \n").stdout.contains("{expected}Originator:")
  })
}

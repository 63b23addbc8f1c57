// Worked cases of slips in a docket, and of rows that only look like them.
import server/scenarios { run_command, write_file }
import ../main { docket_of, expect_mistakes, moves_header, with_tool }
import ./wordings { memorial_day, moved_forward }

const hidden_entry =
  "an entry seems to be hidden between quotes (is one a ditto mark, or is a quote missing?)"

const split_rule = "the rule goes on in the next cell (a rule with a comma needs quotes)"

test "ditto marks in two rows of notes are a mistake" with scenarios {
  expect_mistakes(
    memorial_day,
    "id,court,event_date,rule,deadline,notes\n"
      + "1,A,2027-05-28,1 court day,2027-05-31,by mail\n"
      + "2,A,2027-05-28,1 court day,2027-05-31,\"\n"
      + "3,A,2027-05-28,1 court day,2027-05-31,\"\n",
    ["in:3: {hidden_entry}"],
  )
}

test "ditto marks in a middle column are a mistake" with scenarios {
  expect_mistakes(
    memorial_day,
    "id,court,judge,event_date,rule,deadline\n"
      + "1,A,Lee,2027-05-27,1 court day,2027-05-28\n\n"
      + "2,A,\",2027-05-28,1 court day,2027-05-31\n"
      + "3,A,\",2027-05-28,2 court days,2027-06-01\n",
    ["in:4: {hidden_entry}"],
  )
}

test "ditto marks in the header and the first entry are a mistake" with scenarios {
  expect_mistakes(
    memorial_day,
    "\nid,court,event_date,rule,deadline,\"\n1,A,2027-05-28,1 court day,2027-05-31,\"\n",
    ["in:2: {hidden_entry}"],
  )
}

test "ditto marks are a mistake even if no one cell gets both a date and a rule" with scenarios {
  expect_mistakes(
    memorial_day,
    "court,event_date,deadline,judge,rule,party,clerk,notes\n"
      + "A,2027-05-28,2027-05-31,Lee,1 court day,\",Kim,by mail\n"
      + "A,2027-05-28,2027-05-31,\",1 court day,\",Kim,\"\n",
    ["in:2: {hidden_entry}"],
  )
}

test "a rule whose extra days or move are in the next cell is a mistake" with scenarios {
  expect_mistakes(
    memorial_day,
    "id,court,event_date,deadline,rule,notes\n"
      + "1,A,2027-05-10,2027-05-27,14 calendar days, plus 3 calendar days\n"
      + "2,A,2027-05-17,2027-06-01,14 calendar days, {moved_forward}\n",
    ["in:2: {split_rule}", "in:3: {split_rule}"],
  )
}

test "a missing closing quote is listed on its own row, not the next with a quote" with scenarios {
  expect_mistakes(
    memorial_day,
    """
      id,court,event_date,rule,deadline
      1,A,2027-05-28,"3 calendar days, plus 3 calendar days,
      2,A,2027-05-28,1 court day,
      3,A,2027-05-28,"3 calendar days, plus 3 calendar days",
      """,
    ["in:2: there's text after a cell's closing quote (quotes carry this row on to line 4)"],
  )
}

test "a missing quote is paired with one that begins a note's line break" with scenarios {
  header = "id,court,event_date,rule,deadline,notes\n"
  unclosed = "1,A,2027-05-28,1 court day,,\"by mail\n"
  stray_quote = "in:4: an unquoted cell contains a quote"
  note = "\"\nby hand\"\n"
  if each(true, false) {
    docket = "{header}{unclosed}2,A,2027-05-28,1 court day,,{note}"
    expect_mistakes(memorial_day, docket, ["in:2: {hidden_entry}", stray_quote])
  } else {
    // The first row takes in no entry, so it's valid.
    expect_mistakes(memorial_day, "{header}{unclosed},,,,,{note}", [stray_quote])
  }
}

test "notes and names that are only like those slips are read as usual" with scenarios {
  with_tool(() => {
    write_file(
      "in",
      """
        id,court,event_date,deadline,rule,notes
        1,A,2027-05-28,2027-05-31,1 court day,"Served by mail,
        2027-05-28, on Smith, Jones, Lee, and Park"
        2,A,2027-05-28,2027-06-01,2 court days,"Was:
        1 court day"
        3,A,2027-09-30,2027-10-01,1 court day,"2027-09-30, 1 court day"
        4,A,2027-05-10,2027-05-27,14 calendar days,moved by order
        5,A,2027-07-02,2027-07-06,1 court day,plus costs
        """,
    )
    write_file(
      "rules",
      memorial_day + """
        Opening of the legal year: October 1
        Independence Day: July 4
        Open day: open 2027-07-05
        """,
    )

    ran = run_command("in rules -o out")
    expect ran.exit_code == 0
    expect ran.stdout
      == moves_header
        + "2,1,A,2027-05-31,2027-06-01,1\n4,2,A,2027-06-01,2027-06-02,1\n"
        + "6,3,A,2027-10-01,2027-10-04,3\n7,4,A,2027-05-27,2027-05-24,-3\n"
        + "8,5,A,2027-07-06,2027-07-05,-1\n"
  })
}

test "a space outside quotes, and blank cells above the header, are mistakes" with scenarios {
  header = "court,event_date,rule,deadline\n"
  (docket, message) = each(
    (header + `A,2027-05-28, "1 court day",`, "in:2: an unquoted cell contains a quote"),
    (header + `A,2027-05-28,"1 court day" ,`, "in:2: there's text after a cell's closing quote"),
    (",,,\n" + header, `in:1: there's no "court" column`),
  )

  expect_mistakes(memorial_day, docket, [message])
}

test "an event's name has only A to Z, hyphens and straight apostrophes" with scenarios {
  name = each("defendant’s-answer", "arrêt", "rule-26-conference")
  expect_mistakes(
    memorial_day,
    docket_of([
      "a,A,2027-05-28,1 court day after Defendant's-answer,",
      "b,A,2027-05-28,1 court day after {name},",
    ]),
    ["in:3: can't parse the rule: expected the event's name, but found \"{name}\""],
  )
}

test "case is matched by no one language's rules" with scenarios {
  expect_mistakes(
    "[izmir]\n",
    docket_of(["a,IZMIR,2027-05-28,1 court day,", "b,İZMİR,2027-05-28,1 court day,"]),
    [`in:3: no rules file has the court "İZMİR"`],
  )
}

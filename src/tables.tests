// What comes with a table's row.
import server/scenarios { CommandResult }
import ./main { run_on }
import ./samples { act, quoted }

test "a row isn't parted from a cell that reaches into it" {
  rows = "<tr><td rowspan='2'>Flat</td><td>£5</td></tr><tr eId='asked'><td>£9</td></tr>"
  expect quoted("<table><tr><th>Home</th><th>Fee</th></tr>{rows}</table>")
    == ["| Home | Fee |", "| Flat [spans 2 rows] | £5 |", "| £9 |"]
}

test "a row comes with every cell that covers it, and each says how far it reaches" {
  (top, rows, columns, wanted) = (each(0..3), each(1..=3), each(1..=2), each(0..3))
  merged = "<td rowspan='{rows}' colspan='{columns}'>merged</td>"
  body = List.filled_by(3, row => {
    e_id = if row == wanted { "asked" } else { "r{row}" }
    "<tr eId='{e_id}'>{if row == top { merged } else { "" }}<td>row{row}</td></tr>"
  })

  text = quoted("<table>{body.join("")}</table>").join(" ")
  if top <= wanted < top + rows {
    expect text.contains("merged")
    expect text.contains("[spans {rows} rows]") == (rows > 1)
    expect text.contains("[spans {columns} columns]") == (columns > 1)
  }

  for row in 0..3 {
    expect text.contains("row{row}") == (row == wanted or rows > 1)
  }
}

test "a table of definitions may have row headings" with scenarios {
  body = """
    <section eId='sec_1'><num>1.</num><content><table scope='#sec_2'>
    <tr><th scope='col'>Term</th><th scope='col'>Meaning</th></tr>
    <tr><th scope='row'><p><def>rent</def></p></th><td><p>any sum paid for a home</p></td></tr>
    <tr><th scope='row'><p><def>fee</def></p></th><td><p>any other sum</p></td></tr>
    </table></content></section>
    <section eId='sec_2'><num>2.</num><content><p>Rent is due monthly.</p></content></section>
    """
  stdout = """
    Reading packet for section 2
    References are followed to depth 1.

    [1] section 2

    > 2.  Rent is due monthly.

    Why it is here
    - section 2: you asked for it.

    [2] section 1

    > 1.  | Term | Meaning |
    >     | rent | any sum paid for a home |
    >     [...]

    Why it is here
    - part of section 1: its words introduce or complete what is quoted from it.
    - section 1, definition of “rent”: it defines “rent” for section 2. The term
      is used in section 2.

    References not followed
    - None of those that the file marks.

    """
  expect run_on(act(body), "2") == CommandResult { stdout }
}

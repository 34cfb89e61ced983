import ./samples

fn overdue_at(percent: Percent) -> Sale {
  var sold = Sale { ..samples.sale(), is_overdue: true }
  sold.lines[0].percent = percent
  sold
}

// Each of the entry's lines, as its number, rate, units, value and tax.
fn entered(was: Sale, now: Sale) -> List<Text> {
  difference(was, now).map(each => {
    "{each.line} {each.percent} {each.amounts.units} {each.amounts.value} {each.amounts.tax}"
  })
}

test "taxable goods are taken back at their old rate, and charged at the new one" {
  var was = overdue_at(190), now = overdue_at(19)
  was.lines.push(now.lines[0])
  now.lines.push(was.lines[1])
  expect entered(was, now) == ["1 190.000 -3 -30.00 -57.00", "1 19.000 3 30.00 5.70"]
}

test "they move to the new rate even if the tax comes to the same" {
  expect entered(overdue_at(19), overdue_at(19.001))
    == ["1 19.000 -3 -30.00 -5.70", "1 19.001 3 30.00 5.70"]
}

test "only what's taxable is entered when a rate changes" {
  pending = Sale { ..overdue_at(190), is_overdue: false }
  expect entered(pending, samples.sale()).is_empty()
  expect entered(pending, overdue_at(19)) == ["1 19.000 3 30.00 5.70"]
}

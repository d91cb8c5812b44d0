import ./helpers { estate_from, harvests_from }

fn fields_after(notes: Str, harvests: [Str]) -> List<Field> {
  estate = estate_from(["2015-01-01 survey 1 at 100 ha", "2015-01-01 survey 2 at 25 ha", notes])
  of_fields(estate, seasons.convert(estate.land, harvests_from(harvests), 1))
}

fn yield_in(field: Field, year: Int) -> Text { field.yield_of(field.figures[year]).to_fixed(1) }

test "today's fields are listed in the order of their numbers, without retired land" {
  fields =
    fields_after("2020-01-01 split 1 into 10 50 ha, 1A 50 ha\n2021-01-01 retire 1 ha of 2", [])
  expect fields.map(field => field.number) == ["1A", "2", "10"]
  expect fields[0].mean_yield() is none
}

test "ground that has no record doesn't pull a yield down" {
  cuts = ["2018-06-01 1 8000", "2019-06-01 1 6000", "2019-06-01 2 3000"]
  merged = fields_after("2020-01-01 merge 1, 2 into 3", cuts)[0]
  expect (yield_in(merged, 2018), merged.figures[2018].coverage) == ("80.0", 0.8)
  expect (yield_in(merged, 2019), merged.figures[2019].is_partial()) == ("72.0", false)

  // That's 17,000 t from 225 ha.
  expect merged.mean_yield()?.to_fixed(2) == "75.56"
}

test "new ground doesn't pull earlier yields down, but a better survey corrects them" {
  expect yield_in(fields_after("2020-01-01 add 25 ha to 1", ["2018-06-01 1 8000"])[0], 2018)
    == "80.0"
  resurveyed = fields_after("2020-01-01 resurvey 1 at 125 ha", ["2018-06-01 1 8000"])[0]
  expect yield_in(resurveyed, 2018) == "64.0" and not resurveyed.figures[2018].is_partial()
}

test "ground that's cut before and after a renumbering counts once" {
  cuts = ["2020-05-01 1 3000", "2020-05-02 1 1000", "2020-09-01 3 4000"]
  expect yield_in(fields_after("2020-07-01 renumber 1 as 3", cuts)[1], 2020) == "80.0"
}

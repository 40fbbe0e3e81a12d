import ../helpers/samples { day, scope }

test "a day that an earlier release saved counts as that day in every country" {
  (first, second) = (ItemDetails { title: "Harbor" }, ItemDetails { title: "Docks" })
  narrow = Terms { grantor: "Tern Records", scope: scope([:spain]) }
  wide = Terms { grantor: "Tern Records", scope: scope([:worldwide]) }
  saved = Item.upgrade(ItemV1 {
    details: second,
    listed_on: day("2027-02-02"),
    earlier: [EarlierDetailsV1 { details: first, edited_on: day("2027-02-03") }],
    permissions: [
      PermissionV1 {
        terms: wide,
        recorded_on: day("2027-02-04"),
        earlier: [EarlierTermsV1 { terms: narrow, corrected_on: day("2027-02-05") }],
        withdrawn_on: day("2027-02-06"),
      },
    ],
    cut_on: day("2027-02-07"),
  })

  for territory in Territory.all {
    days = day("2027-02-01").through(day("2027-02-07")).map(it => saved.as_on(it, territory))
    expect days.map(it => it.is_in_film()) == [false, true, true, true, true, true, false]
    expect days[1..3].map(it => copy it.details) == [first, second]
    expect days[2..6].map(it => it.permissions.first_where(one => one.is_in_force())?.terms)
      == [none, narrow, wide, none]
  }
}

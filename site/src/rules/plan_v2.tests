import ./example { example_plan }
import ./plan_file
import ./samples { example_before_fils, first_layout, second_layout }

test "the example that the page saved with two decimals is read as it was" {
  expect plan_file.read(example_before_fils) == example_plan()
}

test "every amount in an earlier plan is the same once it's opened" (
  price: PriceV2,
  packing: PriceV2,
  budget: BudgetV2,
) {
  earlier = each(first_layout, second_layout)
    .replace(`"price":10.00`, "\"price\":{price}")
    .replace(`"packing":2.00`, "\"packing\":{packing}")
    .replace(
      `"budget":5000.00`,
      "\"budget\":{budget},\"earlier_kits\":[\{\"id\":1,\"name\":\"Old\",\"packing\":{packing}}]",
    )

  opened = plan_file.read(earlier)
  expect "{opened.items[0].price}" == "{price}0" and "{opened.budget else 0}" == "{budget}0"
  expect "{opened.kits[0].packing}" == "{packing}0"
  expect "{opened.kits_before()[0].packing}" == "{packing}0"
}

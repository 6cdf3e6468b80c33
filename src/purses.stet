// What the village has to pay with.

// Labor lasts for the year. Wood keeps, and a load of it pays for one day of labor. `wood_spent` is
// this year's.
pub data Purse { labor: Size, wood: Size, wood_spent: Size = 0 }

pub fn Purse.can_pay(self, cost: Size) -> Bool { cost <= @labor + @wood }

// An order is paid for with the year's labor first, and then with wood.
pub fn Purse.pay(edit self, cost: Size) {
  require @can_pay(cost)

  from_labor = min(cost, @labor)
  @labor -= from_labor
  @wood -= cost - from_labor
  @wood_spent += cost - from_labor
}

// Wood is spent last, so it comes back first, whichever order it was spent on.
pub fn Purse.refund(edit self, cost: Size) {
  to_wood = min(cost, @wood_spent)
  @wood_spent -= to_wood
  @wood += to_wood
  @labor += cost - to_wood
}

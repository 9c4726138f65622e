// What an hour earns and costs, in crowns.
import ./island { Report }
import ./machines { Fuel, Unit }

pub const tariff = 2  // For each kWh that the town uses.
pub const hourly_wages = 1100

pub data Books { sales: Size, fuel: Size, parts: Size, wages: Size }

// The town pays for what it used, and the station for what it burned and for the crew's parts.
pub spec fn Books.matches(self, report: Report) -> Bool {
  coal = report.fuel[Int(Unit.agnes)] + report.fuel[Int(Unit.bertha)]
  oil = report.fuel[Int(Unit.diesel)]
  @sales == tariff * report.flow.used
    and @fuel == coal * Fuel.coal.price + oil * Fuel.oil.price
    and @parts == (if report.shift is some(shift) { shift.parts } else { 0 })
    and @wages == hourly_wages
}

pub fn Books.of(report: Report) -> Books {
  claim result.matches(report)

  Books {
    sales: report.flow.used * tariff,
    fuel: Unit.all.sum(unit => report.fuel[Int(unit)] * unit.fuel.price),
    parts: report.shift?.parts else 0,
    wages: hourly_wages,
  }
}

pub fn Books.profit(self) -> Int { @sales - @fuel - @parts - @wages }

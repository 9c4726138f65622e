// What an hour earns and costs, in crowns.
import ./island { Report }
import ./machines { Unit }

pub const tariff = 2  // For each kWh that the town uses.
pub const hourly_wages = 1100

pub data Books { sales: Size, fuel: Size, parts: Size, wages: Size }

pub fn Books.of(report: Report) -> Books {
  Books {
    sales: report.flow.used * tariff,
    fuel: Unit.all.sum(unit => report.fuel[Int(unit)] * unit.fuel.price),
    parts: report.shift?.parts else 0,
    wages: hourly_wages,
  }
}

pub fn Books.profit(self) -> Int { @sales - @fuel - @parts - @wages }

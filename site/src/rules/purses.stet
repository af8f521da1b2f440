// What each office has earned or spent. Whenever a letter crosses between a customer and its
// supplier, in either direction, the customer pays a penny. Equals pay each other nothing.
import ./treaties { Office, Treaties, office_count }

pub type Purses { pence: List<Int> } where pence.size == office_count
  // Each penny that one office earns, another has spent.
  claim @pence.sum() == 0

pub fn Purses.new() -> Purses { Purses { pence: List.filled(office_count, 0) } }

pub fn Purses.of(self, office: Office) -> Int { @pence[office] }

pub fn Purses.pay_for_crossing(edit self, treaties: Treaties, from: Office, to: Office) {
  claim @of(from) == old @of(from) + treaties.role(from, to).earning
  claim @of(to) == old @of(to) + treaties.role(to, from).earning
  claim every other: Office { other == from or other == to or @of(other) == old @of(other) }

  fee = treaties.role(from, to).earning
  @pence[from] += fee
  @pence[to] -= fee
}

// A districting plan, and the trades that may change it.
import ./grid { Grid, all_connected }
import ./pieces { lists_stranded, stranded_cells }

// Two cells that exchange districts. Making the same trade again undoes it.
pub data Trade { first: Size, second: Size }

pub type Refusal = same_district | splits(stranded: List<Size>)

// `owners` gives the district of each cell. Districts are numbered from 0.
pub type Plan {
  pub readonly grid: Frozen<Grid>,
  pub readonly owners: List<Size>,
  pub readonly district_count: Size,
  pub readonly district_size: Size,
}
  claim @owners.size == @grid.cell_count()
  claim every owner in @owners { owner < @district_count }

  // Districts are equal, and each is in one piece.
  claim every district in 0..@district_count { @owners.count_of(district) == @district_size }
  claim all_connected(@grid, @owners)

pub spec fn swapped(owners: [Size], trade: Trade) -> [Size] {
  if trade.first >= owners.size or trade.second >= owners.size { return owners }
  owners
    .with_item_at(trade.first, owners[trade.second])
    .with_item_at(trade.second, owners[trade.first])
}

// A trade is legal if it's between two districts, and leaves every district in one piece.
pub spec fn is_legal(grid: Grid, owners: [Size], trade: Trade) -> Bool {
  trade.first < owners.size
    and trade.second < owners.size
    and owners[trade.first] != owners[trade.second]
    and all_connected(grid, swapped(owners, trade))
}

// Returns none unless `owners` divides the grid into that many equal, connected districts.
pub fn Plan.of(grid: Grid, take owners: List<Size>, district_count: Size) -> Plan? {
  if owners.size != grid.cell_count() or owners.any(owner => owner >= district_count) {
    return none
  }

  district_size = owners.size / district_count
  for district in 0..district_count {
    if owners.count(owner => owner == district) != district_size { return none }
  }

  if not grid.is_connected(owners) { return none }
  Plan { grid: Frozen.of(grid), owners, district_count, district_size }
}

// Returns the plan that the trade leads to, or none if it isn't legal.
pub fn Plan.after(self, trade: Trade) -> Plan? {
  claim (result is not none) == is_legal(@grid, @owners, trade)
  claim if result is some(next) {
    next.owners == swapped(@owners, trade)
      and next.grid == @grid
      and next.district_count == @district_count
  }

  if try @owners.get(trade.first) == try @owners.get(trade.second) { return none }
  owners = @owners_after(trade)
  if not @grid.is_connected(owners) { return none }
  Plan { ..self, owners }
}

// Makes a trade between two cells of the map, or says why it can't be made.
pub fn Plan.trade(edit self, trade: Trade) {
  require trade.first < @owners.size and trade.second < @owners.size
  claim succeeds == is_legal(old @grid, old @owners, trade)
  claim if succeeds { @owners == swapped(old @owners, trade) } else { self == old self }

  // A refusal gives the true reason, and a split names just the cells that it would strand.
  claim (fails :same_district) == (old @owners[trade.first] == old @owners[trade.second])
  claim if fails :splits(stranded) {
    lists_stranded(@grid, swapped(@owners, trade), stranded) and not stranded.is_empty()
  }

  if @owners[trade.first] == @owners[trade.second] { fail Refusal.same_district }
  self = @after(trade) else fail Refusal.splits(@stranded_by(trade))
}

// Returns the cells that `cell` can legally be traded for.
pub fn Plan.partners(self, cell: Size) -> List<Size> {
  claim every other: Size {
    result.has(other) == is_legal(@grid, @owners, Trade { first: cell, second: other })
  }

  var partners = List<Size>()
  for other in 0..@owners.size {
    if @after(Trade { first: cell, second: other }) is not none { partners.push(other) }
  }

  partners
}

fn Plan.owners_after(self, trade: Trade) -> List<Size> {
  var owners = copy @owners
  owners.swap(trade.first, trade.second)
  owners
}

// Returns the cells that the trade would leave outside the largest piece of their district.
fn Plan.stranded_by(self, trade: Trade) -> List<Size> {
  stranded_cells(@grid, @owners_after(trade))
}

// A finite group, given by its multiplication table.

pub const max_size = 12

pub type GroupSize = Int where 1 <= it <= max_size

// The elements of a group are the numbers below its size.
pub type Element = Int where 0 <= it < max_size

// The equation `left * right = value`.
pub data Product { left: Element, right: Element, value: Element }

// A smaller group uses only the top left corner.
type Cells = [[Element; max_size]; max_size]

pub type Group { pub readonly size: GroupSize, pub readonly identity: Element, cells: Cells }
  claim is_closed(@cells, @size)
  claim is_associative(@cells, @size)
  claim @identity < @size and is_identity(@cells, @size, @identity)
  claim has_inverses(@cells, @size, @identity)

fn is_closed(cells: Cells, size: GroupSize) -> Bool {
  every x in 0..size, y in 0..size { cells[x][y] < size }
}

fn is_associative(cells: Cells, size: GroupSize) -> Bool {
  every x in 0..size, y in 0..size, z in 0..size { cells[cells[x][y]][z] == cells[x][cells[y][z]] }
}

fn is_identity(cells: Cells, size: GroupSize, identity: Element) -> Bool {
  every x in 0..size { cells[identity][x] == x and cells[x][identity] == x }
}

fn has_inverses(cells: Cells, size: GroupSize, identity: Element) -> Bool {
  every x in 0..size {
    any y in 0..size { cells[x][y] == identity and cells[y][x] == identity }
  }
}

// Tabulates an operation. Returns none if it doesn't make a group.
pub fn Group.of(size: GroupSize, multiply: fn(Element, Element) -> Element) -> Group? {
  var cells: Cells = [[0; max_size]; max_size]
  for x in 0..size {
    for y in 0..size { cells[x][y] = multiply(x, y) }
  }

  if not is_closed(cells, size) or not is_associative(cells, size) { return none }
  for identity in 0..size {
    if is_identity(cells, size, identity) and has_inverses(cells, size, identity) {
      return Group { size, identity, cells }
    }
  }

  none
}

pub fn Group.has(self, element: Element) -> Bool { element < @size }

pub fn Group.times(self, left: Element, right: Element) -> Element { @cells[left][right] }

pub fn Group.product(self, left: Element, right: Element) -> Product {
  Product { left, right, value: @times(left, right) }
}

// Whether the equation is an entry of this group's table.
pub spec fn Group.confirms(self, product: Product) -> Bool {
  @has(product.left)
    and @has(product.right)
    and @times(product.left, product.right) == product.value
}

pub spec fn Group.agrees_with(self, products: [Product]) -> Bool {
  every product in products { @confirms(product) }
}

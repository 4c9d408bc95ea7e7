// Numbers vertices in the order that they're first seen. Cells are oriented by these numbers, so a
// type of vertex needs no order of its own, and can be a variant.
import ./cells { is_below }
import ./proofs/alternating { positions, renaming_keeps_signs, sign_between }
import ./proofs/incidence { incidence, same_around }

// Copies share the table until one of them meets a new vertex.
pub type Numbering<V: Key + Copy + Owned> { vertices: Frozen<Set<V>> }

pub fn Numbering.new() -> Numbering<V> { Numbering { vertices: Frozen.of(Set<V>()) } }

pub fn Numbering.count(self) -> Int { @vertices.size }

pub fn Numbering.number_of(self, vertex: V) -> Int? { @vertices.position(vertex) }

// Returns the vertices' numbers, and gives one to each vertex that's new.
pub fn Numbering.assign(edit self, vertices: [V]) -> List<Int> {
  claim (old self).known().is_prefix_of(@known())
  claim is_below(result, @count()) and identical(@named(result), vertices)

  var numbers = List<Int>()
  for vertex in vertices {
    number = @number_of(vertex) else {
      _ = @vertices.edit_value(known => known.add(vertex))
      @vertices.size - 1
    }

    numbers.push(number)
  }

  numbers
}

// Returns the vertices' numbers, or none if any of them is new.
pub fn Numbering.find(self, vertices: [V]) -> List<Int>? {
  // Vertex by vertex. The proof that a known ring comes back as it was given fails without this.
  claim (result is none) == any vertex in vertices { @number_of(vertex) is none }
  claim if result is some(numbers) {
    numbers.size == vertices.size
      and every at, vertex in vertices { @number_of(vertex) == numbers[at] }
  }

  // The same of the whole list, in the terms that the lemmas use. Without this, the proofs of
  // `CellSet.has` and `Readers.on` each need a long search.
  claim (result is none) == @numbered(vertices).has(-1)
  claim if result is some(numbers) { numbers == @numbered(vertices) }

  var numbers = List<Int>()
  for vertex in vertices { numbers.push(try @number_of(vertex)) }
  numbers
}

// Returns the vertex that was given this number.
pub fn Numbering.vertex(self, number: Int) -> read V { @vertices.key_at(number) }

pub fn Numbering.vertices_of(self, numbers: [Int]) -> List<V> {
  claim identical(result, @named(numbers))

  numbers.map(number => @vertex(number))
}

// The vertices in the order of their numbers.
pub spec fn Numbering.known(self) -> [V] { @vertices.keys() }

pub spec fn Numbering.named(self, numbers: [Int]) -> [V] {
  if is_below(numbers, @known().size) { numbers.map(number => @known()[number]) } else { [] }
}

// A vertex that's new gets -1, which no stored cell has.
pub spec fn Numbering.numbered(self, vertices: [V]) -> [Int] {
  claim every number in result { -1 <= number < @count() }

  positions(vertices, @known())
}

pub proof fn Numbering.keeps_signs(self, numbers: [Int], other: [V]) {
  require is_below(numbers, @count())
  claim @numbered(@named(numbers)) == numbers
  claim sign_between(@named(numbers), other) == sign_between(numbers, @numbered(other))

  renaming_keeps_signs(@named(numbers), other, @known())
}

pub proof fn Numbering.keeps_incidence(self, numbers: [Int], face: [V]) {
  require is_below(numbers, @count())
  claim incidence(@named(numbers), face) == incidence(numbers, @numbered(face))

  (cell, face_numbers) = (@named(numbers), @numbered(face))
  prove every at in 0..numbers.size {
    sign_between(cell.without(at), face) == sign_between(numbers.without(at), face_numbers)
  } by {
    @keeps_signs(numbers.without(at), face)
  }

  same_around(
    cell,
    numbers,
    each => sign_between(each, face),
    each => sign_between(each, face_numbers),
  )
}

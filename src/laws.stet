// Laws about several calls, each as a function that makes them. Nothing imports this module. It's
// only here for its proofs, which are for vertices of type Int and of type Text.
import ./chain { Chain }
import ./sums

// The boundary of a boundary is exactly zero.
fn boundary_of_boundary<V: Key + Copy + Owned>(chain: Chain<V>) -> Chain<V> {
  claim result.is_zero()

  once = chain.boundary()
  twice = once.boundary()
  proof sums.second_boundary_is_zero(chain.sum, once.sum, twice.sum)
  twice
}

pub fn boundary_of_numbers(chain: Chain<Int>) -> Chain<Int> { boundary_of_boundary(chain) }

pub fn boundary_of_names(chain: Chain<Text>) -> Chain<Text> { boundary_of_boundary(chain) }

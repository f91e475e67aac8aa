import ../design/parser
import ../samples

test "packing keeps a mix, and its order" (first_seed: u64, second_seed: u64) {
  circuit = parser.parse(samples.board)
  tried = Ledger(circuit)
  (first, second) = (samples.any_mix(circuit, first_seed), samples.any_mix(circuit, second_seed))
  expect tried.unpack(tried.pack(first)) == first
  expect (tried.pack(first) < tried.pack(second)) == (first < second)
}

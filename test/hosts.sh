#!/bin/sh
# Calls the package from Python, as README.md describes.
set -e
out=$(mktemp -d)
trap 'rm -rf "$out"' EXIT
stet build --lib python -o "$out"
python3 -m zipfile -e "$out"/*.whl "$out"
PYTHONPATH="$out" python3 - <<'END'
from stet_fewest_bins import Present, PresentError, Problem, pack, repack

packing = pack(Problem(capacity=[10], items=[[4], [4], [3], [3], [3], [3]], apart=[(2, 3)]))
assert [bin.spare for bin in packing.bins] == [[0], [0]], packing
assert packing.is_minimal()

problem = Problem(capacity=[10], items=[[4], [4], [5], [4], [2]])
placed = [(0, 3), (1, 3), (2, 7), (3, 7), (4, 9)]
repacking = repack(problem, Present(placed=placed, pinned=[0]), max_moves=1)
assert [(move.item, move.from_, move.to) for move in repacking.moves] == [(4, 9, 3)], repacking
assert [(bin.number, bin.items) for bin in repacking.bins] == [(3, [0, 1, 4]), (7, [2, 3])]
assert repacking.is_minimal()
assert repack(problem, Present(placed=placed)) == repacking
assert not repack(problem, Present(placed=placed), max_moves=0).is_minimal()

try:
    repack(problem, Present(placed=placed[1:], pinned=[0]))
    assert False, "a pin on a new item is refused"
except PresentError.new_item_pinned as error:
    assert error.item == 0

repacking = repack(problem, Present(placed=placed, retired=[3]), max_moves=0)
assert [(move.item, move.from_, move.to) for move in repacking.moves] == [(0, 3, 9), (1, 3, 9)]

try:
    repack(problem, Present(placed=placed, retired=[3, -1]))
    assert False, "a negative retired bin is refused"
except PresentError.negative_retired_bin as error:
    assert error.number == -1
END

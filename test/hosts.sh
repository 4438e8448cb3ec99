#!/bin/sh
# Calls the package from Python, as README.md does.
set -e
out=$(mktemp -d)
trap 'rm -rf "$out"' EXIT
stet build --lib python -o "$out"
python3 -m zipfile -e "$out"/*.whl "$out"
PYTHONPATH="$out" python3 - <<'END'
from stet_fewest_bins import Problem, pack

packing = pack(Problem(capacity=[10], items=[[4], [4], [3], [3], [3], [3]], apart=[(2, 3)]))
assert [bin.spare for bin in packing.bins] == [[0], [0]], packing
assert packing.is_minimal()
END

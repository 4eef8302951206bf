#!/bin/sh
# Adds the package to a new program, as a user would, and checks what that user is warned of.
set -eu

# If a guard's proof needed the claims, each user's release would have to prove them again.
if stet check -v pairing.stet 2>&1 | grep 'left to the prover of claims'; then exit 1; fi

package=$(pwd)
program=$(mktemp -d)
trap 'rm -rf "$program"' EXIT
cd "$program"
stet new . tool empty > /dev/null

report=$(stet add "$package" local/pairing 2>&1) || { echo "$report"; exit 1; }
echo "$report"

# The seven guards are on counts of earlier pairs and rounds. A loop that may not end would be listed
# in the same sentence, so matching it up to its full stop shows that there's none.
echo "$report" | grep -q 'calls of `panic` and 7 unproved guards that could panic\.'

# The package's proofs mustn't get in the way of a program that has its own type of item, or whose
# test for forbidden pairs could panic.
rm -f src/*.tests
cat > src/main.stet <<'END'
import local/pairing { next_round }

data Player { name: Text, club: Int }

fn main() {
  clubs: List<Text> = ["North", "South", "East"]
  ranking = List.filled_by(5, i => Player { name: "p{i}", club: i / 2 })
  round = next_round(ranking, [], (a, b) => clubs[a.club] == clubs[b.club]).round
  Console.print(round.pairs.map(pair => "{pair.first.name}-{pair.second.name}").join(" "))
}
END

stet release
test "$(out/main)" = "p0-p2 p3-p1"

# README.md's example has to run as shown, and print what it says.
from_readme() { sed -n "/^\`\`\`$1\$/,/^\`\`\`\$/p" "$package/README.md" | sed '1d;$d'; }
from_readme stet > src/main.stet
test "$(stet run src/main.stet)" = "$(from_readme text)"

# A script starts in the project's folder. This moves it to an empty one, which is removed afterward.
project=$(cd "$(dirname "$0")/.." && pwd)
scratch=$(mktemp -d)
trap 'rm -rf "$scratch"' EXIT
cd "$scratch"

# Makes a new project that uses the package, and goes into it. The README's scripts source this.
set -eu
package=$PWD
work=$(mktemp -d)
trap 'rm -rf "$work"' EXIT

stet new "$work/app" tool empty > /dev/null
cd "$work/app"
stet add "$package" you/spanning > /dev/null

# Makes the first example under this heading the project's program.
use_example() {
  sed -n "/^## $1/,/^\`\`\`\$/p" "$package/README.md" | sed '1,/^```stet$/d; $d' > src/main.stet
  stet needs --fix
}

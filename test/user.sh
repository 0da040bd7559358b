#!/bin/sh
# Adds the package to a new project, as a user would, and runs the README's examples there. The
# later ones and the demo, whose own arithmetic isn't proved safe, are released under
# `must terminate`.
set -eu
. test/support/user_project.sh

example() {
  awk -v wanted="$1" '/^```/ { inside = /stet/ && ++seen == wanted; next } inside' "$package/README.md"
}

example 1 >src/main.stet
stet run src/main.stet >"$work/printed"
{ echo 'roll, for 7/2'; printf '%s: 1/6\n' 1 2 3 4 5 6; } | diff - "$work/printed"

release '4: roll, for 17/4, 26 examined' '2: roll, for 7/2, 1 examined' 'scored 5' <<END
must terminate

$(example 2)
END

release '50, up to 100, 10101 examined' '101/2, up to 200, 203 examined' <<END
must terminate

$(example 3)
END

{ printf 'must terminate\n\n'; as_user demo/main.stet; } >src/main.stet
stet release
out/main | grep -x 'On 7, roll. Your expected score is -132420997/362797056.'

#!/bin/sh
# Fails if a page is scanned more slowly than it was at an earlier commit. Run it from the project's
# top, as `slow/speed.sh [COMMIT]`. The default is the commit whose speed has to be kept.
set -e
base=${1:-30665c2}
rounds=301
allowed=1.02  # A build that's timed against itself stays within about 1%.

folder=$(mktemp -d)
trap 'rm -rf "$folder"' EXIT
mkdir -p "$folder/base/slow"
git archive "$base" | tar -x -C "$folder/base"
cp slow/time_page.stet "$folder/base/slow"
(cd "$folder/base" && stet build slow/time_page.stet -o ../old)
stet build slow/time_page.stet -o "$folder/new"

# Otherwise each build can keep landing on its own core, and one core may be far busier.
taskset -cp 0 $$ > /dev/null

# The builds take turns, so a change in the machine's load affects both. Prints the median of the
# new one's time over the old one's. The arguments are the classes to skip.
time_ratio() {
  for _ in $(seq $rounds); do
    echo "$("$folder/new" "$@" < "$folder/page") $("$folder/old" "$@" < "$folder/page")"
  done | awk '{ printf "%.3f\n", $1 / $2 }' | sort -n | sed -n "$((rounds / 2 + 1))p"
}

# Each line below is repeated to make a page of about 36 KB. After the first two, each is dense with
# one thing that a tag or a text can hold, so that a gain on one can't hide a loss on another.
status=0
while read -r markup; do
  yes "$markup" | head -n $((36000 / ${#markup})) | tr -d '\n' > "$folder/page"
  for class in "" ad; do
    ratio=$(time_ratio $class)
    verdict=ok
    awk "BEGIN { exit !(0 < $ratio && $ratio <= $allowed) }" || verdict=SLOWER status=1
    printf '%-6s %s %-5s %.60s\n' $verdict "$ratio" "${class:+rules}" "$markup"
  done
done << 'PAGES'
<box a=b id=main to=/a/b?c=d>x</box>
<box class=card id=c12><link to=/news/2027/bridge><img src=/i/a.png width=300 /></link><box class=kicker>Transport</box></box>
<b></b>
<br/>
<box a b async defer>
<box a=b c=d e=f g=h i=j k=l m=n o=p q=r s=t>
<box a = b c = d e = f>
<box to=/a/b/c/d/e/f/g/h/i/j/k/l/m/n/o/p/q/r>
<box to=a===================================>
<box id=0123456789-0123456789-0123456789-012>
<box a="b" id="main" to="/a/b?c=d">
<box a='b' id='main' to='/a/b?c=d'>
<box id=Ann's it's o'clock>
<box hidden>x</box>
<a<b<c
&amp;a
&#x1F980; a
&unknown é  b
PAGES

exit $status

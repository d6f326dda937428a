#!/bin/sh
# Runs each example in README.md, and checks that it prints what README.md says.
set -e
folder=tmp/readme
rm -rf $folder
mkdir -p $folder

awk -v folder=$folder '
  /^```stet/ { file = folder "/example" (++count) ".stet"; next }
  /^```/ { file = "" }
  file { sub("news/teaser", "teaser"); print > file }
' README.md

for example in $folder/*.stet; do
  sed -n 's|.*Console.print.*  // ||p' $example > $folder/expected
  stet run $example > $folder/printed
  diff $folder/expected $folder/printed
done

# The demo's example is a command, and then its output.
sed -n '/^```sh$/,/^```$/p' README.md | sed '1d;$d' > $folder/demo
sed 1d $folder/demo > $folder/expected
sh -c "$(sed -n '1s/^[$] //p' $folder/demo)" > $folder/printed
diff $folder/expected $folder/printed

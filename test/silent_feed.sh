#!/bin/sh
# A test only simulates waits and CPU limits. This builds the example under "Work that may never
# end" from README.md's own text, and checks that the sound plays on whatever the decoder does.
set -eu

mkdir -p tmp
program=tmp/silent_feed.stet
work=$(mktemp -d)
trap 'rm -rf "$program" "$work"' EXIT

# Prints the section's first block in the language $1.
readme_block() {
  sed -n '/^### Work that may never end/,$p' README.md \
    | sed -n "/^\`\`\`$1\$/,/^\`\`\`\$/p" | sed '1d; /^```$/,$d; s|local/playout|playout|'
}

# This shell keeps the feed open, so a reader never finds its end.
mkfifo "$work/feed"
exec 3<> "$work/feed"

# Runs the command that follows $1 on the feed. It has two seconds to print $1.
prints() {
  expected=$1
  shift
  output=$(timeout -s KILL 2 "$@" <&3) && [ "$output" = "$expected" ] \
    || { printf '%s failed or ran out of time. It printed:\n%s\n' "$*" "$output"; exit 1; }
}

three_faults=$(printf 'tick %s: sound\ntick %s: task_failed\n' 0 1 2 3 4 5)
[ "$(readme_block text)" = "$three_faults" ] || { echo "README.md shows other output"; exit 1; }

readme_block stet > "$program"
stet build "$program" -o "$work/example"

printf 'one\ntwo\nthree\n' >&3
prints "$(printf 'tick %s: sound\ntick %s: %s\n' 0 1 one 2 3 two 4 5 three)" "$work/example"
prints "$three_faults" "$work/example"

# The same program, with a decoder that goes wrong in the way that its argument names.
readme_block stet | sed 's/^fn decode()/fn read_feed()/' > "$program"
cat >> "$program" <<END

fn decode() -> Text {
  match "{Env.args()[0]}" {
    "loops" => loop {}
    "panics" => panic("the feed is corrupt")
    "sleeps" => "{tasks.sleep(forever).name}"
    "opens_the_feed" => io.read("$work/feed").utf8_lossy()
    "skips_lines" => loop { _ = read_feed() }
    "retries" => loop { return read_feed() catch _ { continue } }
    "settles_for_less" => read_feed() catch _ { "half a line" }
    else => "no such decoder"
  }
}
END
stet build "$program" -o "$work/faulty"

for decoder in loops panics sleeps opens_the_feed retries settles_for_less; do
  prints "$three_faults" "$work/faulty" $decoder
done

# No single wait is long here, but together they outlast the run.
for _ in $(seq 50); do echo filler; sleep 0.05; done >&3 &
prints "$three_faults" "$work/faulty" skips_lines
wait

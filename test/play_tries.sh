#!/bin/sh
# Checks when play.sh tries again. It's given a stand-in for node, which answers each try with a
# status and a report in the real check's form.
play=$(dirname "$0")/play.sh
export FAKE="$PWD/fake"
mkdir -p "$FAKE"
cat > "$FAKE/node" <<'NODE'
#!/bin/sh
echo >> "$FAKE/tries"
answer=$(sed -n "$(($(wc -l < "$FAKE/tries")))p" "$FAKE/answers")
printf '%b\n' "The server's log ends:" "${answer#* }"
exit "${answer%% *}"
NODE
chmod +x "$FAKE/node"

untidy="screenshots.mjs stopped: Error: ENOTEMPTY: directory not empty, rmdir 'tmp/browser-QIN2kD'"
passed="0 passed"
failures=0

# Takes the status to expect, how many tries that takes, and then each try's answer.
expect() {
  wanted="$1 $2"
  shift 2
  printf '%s\n' "$@" > "$FAKE/answers"
  : > "$FAKE/tries"
  PATH="$FAKE:$PATH" "$play" > "$FAKE/output"
  got="$? $(($(wc -l < "$FAKE/tries")))"
  if [ "$got" != "$wanted" ]; then
    echo "The status and tries were $got, and not $wanted, after: $*"
    failures=$((failures + 1))
  fi
}

expect 0 1 "$passed"
expect 0 2 "2 FAILED: $untidy" "$passed"
expect 2 4 "2 FAILED: $untidy" "2 FAILED: $untidy" "2 FAILED: $untidy" "2 FAILED: $untidy" "$passed"

# Whatever else a try reports ends the check, wherever that comes and whatever the status.
for fault in "Error: Error: boom" "a request got 500" "Error: boom\n    at draw" "Error: $untidy"; do
  for report in "$fault" "$fault; $untidy" "$untidy; $fault" "$fault\nFAILED: $untidy" "$untidy\n$fault"; do
    for status in 1 2; do
      expect $status 1 "$status FAILED: $report" "$passed"
      expect $status 2 "2 FAILED: $untidy" "$status FAILED: $report" "$passed"
    done
  done
done

[ "$failures" = 0 ]

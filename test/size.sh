#!/bin/sh
# Moves 10,000 slides onto a theme of 40 layouts, and a slide of 500 placeholders onto another such
# layout, and checks that each piece of text is there exactly once. Each is moved with no rules,
# and then with a rule for every layout.
set -eu

# Arguments: the numbers of layouts and slides, the fewest placeholders in a layout, and a seed.
make_deck() {
  awk -v layouts="$1" -v slides="$2" -v fewest="$3" -v seed="$4" 'BEGIN {
    srand(seed)
    split("title body content caption subtitle footer", roles)
    printf "{\"theme\":{\"master\":{\"background\":\"white\","
    printf "\"frame\":{\"x\":0,\"y\":0,\"width\":1000,\"height\":1000},"
    printf "\"text\":{\"font\":\"Font %d\",\"size\":18,\"color\":\"black\"}},\"layouts\":{", seed
    for (l = 0; l < layouts; l++) {
      printf "%s\"L%d\":{\"placeholders\":{", l ? "," : "", l
      for (p = 0; p < fewest + l % 8; p++) {
        printf "%s\"p%d\":{\"role\":\"%s\",", p ? "," : "", p, roles[1 + int(rand() * 6)]
        printf "\"frame\":{\"x\":%d,\"y\":%d,\"width\":200,\"height\":100}}", rand() * 800, rand() * 900
      }
      printf "}}"
    }
    printf "}},\"slides\":["
    for (s = 0; s < slides; s++) {
      printf "%s{\"layout\":\"L%d\",\"shapes\":[", s ? "," : "", s % layouts
      for (p = 0; p < fewest + s % layouts % 8; p++) {
        printf "%s{\"place\":{\"placeholder\":{\"name\":\"p%d\"}},", p ? "," : "", p
        printf "\"content\":{\"text\":[{\"text\":\"piece-%d-%d\"}]}}\n", s, p
      }
      printf "]}"
    }
    print "]}"
  }'
}

# Sends each layout to its namesake, and makes its first placeholder and every footer loose. Loose
# footers get a size.
make_rules() {
  awk -v layouts="$1" 'BEGIN {
    printf "{\"loose\":[\"footer\"],\"sizes\":{\"footer\":10.5},\"layouts\":{"
    for (l = 0; l < layouts; l++) {
      printf "%s\"L%d\":{\"to\":\"L%d\",\"placeholders\":{\"p0\":null}}", l ? "," : "", l, l
    }
    print "}}"
  }'
}

check_move() {
  make_deck "$1" "$2" "$3" 1 > old.json
  make_deck "$1" 0 "$3" 2 > theme.json
  make_rules "$1" > rules.json
  "$PROGRAM" pack old.json --out old.deck
  "$PROGRAM" pack theme.json --out theme.deck
  grep -o 'piece-[0-9-]*' old.json > before
  for rules in '' '--rules rules.json'; do
    start=$(date +%s)
    "$PROGRAM" move old.deck --theme theme.deck $rules --out new.deck > report
    echo "$(tail -n 1 report) It took $(( $(date +%s) - start )) s."
    "$PROGRAM" unpack new.deck > new.json
    grep -o 'piece-[0-9-]*' new.json | cmp - before
  done

  # The last move had the rules, so each of its loose footers has the size, and nothing else does.
  footers=$(grep -A 1 '"loose": {' new.json | grep -c '"role": "footer"')
  [ "$(grep -c '"size": 10.5' new.json)" = "$footers" ]
}

check_move 40 10000 1
check_move 1 1 500

# Makes a slide of a thousand columns or rows, by the axis that they lie along. Its shapes are in
# reading order, and its layout's placeholders aren't.
make_bands() {
  awk -v axis="$1" 'BEGIN {
    frame = axis == "x" ? "\"x\":%d,\"y\":0,\"width\":1,\"height\":1000" \
      : "\"x\":0,\"y\":%d,\"width\":1000,\"height\":1"
    printf "{\"theme\":{\"master\":{\"background\":\"white\",\"frame\":{" frame "},", 0
    printf "\"text\":{\"font\":\"Arial\",\"size\":18,\"color\":\"black\"}},"
    printf "\"layouts\":{\"L\":{\"placeholders\":{"
    for (p = 0; p < 1000; p++) {
      at = p * (axis == "x" ? 389 : 611) % 1000
      printf "%s\"%s%d\":{\"role\":\"body\",\"frame\":{" frame "}}", p ? "," : "", axis, at, at
    }
    printf "}}}},\"slides\":[{\"layout\":\"L\",\"shapes\":["
    for (p = 0; p < 1000; p++) {
      printf "%s{\"place\":{\"placeholder\":{\"name\":\"%s%d\"}},", p ? "," : "", axis, p
      printf "\"content\":{\"text\":[{\"text\":\"Up\"}]}}"
    }
    print "]}]}"
  }'
}

# The columns move onto the rows in reading order.
make_bands x > columns.json
make_bands y > rows.json
"$PROGRAM" pack columns.json --out columns.deck
"$PROGRAM" pack rows.json --out rows.deck
"$PROGRAM" move columns.deck --theme rows.deck --out new.deck > report
cmp new.deck rows.deck

#!/bin/sh
# Runs many records, and the largest records, through each command of the built program.
set -eu

same() {
  [ "$1" = "$2" ] || { echo "expected '$2', but got '$1'"; exit 1; }
}

# Half a million records go in, read back exactly, and come out again.
"$PROGRAM" create many --key-size 16 --value-size 32
seq 500000 | sed 's/.*/put key& value-&/' > puts
same "$("$PROGRAM" batch many < puts | grep -cx ok)" 500000
same "$("$PROGRAM" check many)" 'ok: 500,000 records'
same "$("$PROGRAM" dump many | sort | cksum)" "$(sort puts | cksum)"
same "$(seq 500000 | sed 's/^/get key/' | "$PROGRAM" batch many | cksum)" \
  "$(seq 500000 | sed 's/^/value value-/' | cksum)"
same "$("$PROGRAM" stats many | awk '/^distance/ { n += $3 } END { print n }')" 500000
seq 2 500000 | sed 's/^/delete key/' | "$PROGRAM" batch many > replies
same "$("$PROGRAM" dump many)" 'put key1 value-1'

# The longest keys and values, with every byte escaped but a key's last two.
"$PROGRAM" create wide --key-size 65535 --value-size 65535 --max-fill 100 --max-search 1024
escapes=$(yes %FF | head -n 65533 | tr -d '\n')
for n in $(seq 10 99); do echo "put $escapes$n $escapes%00%00"; done > puts
same "$("$PROGRAM" batch wide < puts | grep -cx ok)" 90
same "$("$PROGRAM" dump wide | sort | cksum)" "$(sort puts | cksum)"

longest=$(yes x | head -n 65535 | tr -d '\n')
"$PROGRAM" put wide "$longest" "$longest"
same "$("$PROGRAM" get wide "$longest")" "$longest"
"$PROGRAM" delete wide "$longest"
same "$("$PROGRAM" check wide)" 'ok: 90 records'

# A line with no end is refused before it fills the memory.
same "$("$PROGRAM" batch wide < /dev/zero 2>&1)" "flathash: line 1: it's longer than any request"

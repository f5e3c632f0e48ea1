# A script that makes load sources this. It starts the built server on an empty folder, and stops it
# when the script exits. The script's JavaScript then imports $CLIENT.

# Take turns with play.sh, which says why.
exec 9<"$(dirname "$0")"
flock --shared 9

CLIENT="$(realpath "$(dirname "$0")")/support/client.mjs"
DATA=$(mktemp -d)
export CLIENT DATA ADMIN_EMAIL=admin@example.com ADMIN_PASSWORD=a-long-password
timeout 300 "$PROGRAM" 2>"$DATA.log" &
server=$!
trap 'kill $server; wait $server || true; rm -rf "$DATA" "$DATA.log"' EXIT

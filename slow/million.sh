#!/bin/bash
# Runs test/run.py with a million reports, which is the most that one question may cover.
# Give it the built program's full path and a free port: slow/million.sh "$PWD/tmp/main" 17400
set -e
script=$(realpath "$(dirname "$0")/../test/run.py")
folder=$(mktemp -d)
trap 'rm -r "$folder"' EXIT
cd "$folder"
PROGRAM=$1 PORT=$2 TASKS=200000 "$script"

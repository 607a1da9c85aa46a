#!/bin/sh
# The package can be published, though it insists on its name. This proves every claim, which can
# take minutes. Run it from the project's top.
set -e

site=$(mktemp -d)
trap 'rm -rf "$site"' EXIT
stet publish "$site" changeover 1.0

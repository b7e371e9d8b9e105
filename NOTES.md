# Notes

## Open questions about the spec
- **Does every proven move get a redirect, or only one that a reader has run into?** The spec says "the addresses that readers still use", so an old address enters the table at its first failed request. That one reader gets a 404. Every move is remembered for good, so the request may come years later.
- **Is a page that comes back at a deleted page's address the same page?** It is if it comes back within `--gap`, or if it's the very same file. Otherwise the redirects that led there stay off, and the report suggests the new page.
- **Which web server?** The spec names none. The watcher reads the Common and Combined log formats, and writes a plain table of two columns. It doesn't configure or signal a server.

## Rules that must always hold
1. Once changes settle, every redirect leads straight to a page that exists. There are no chains and no loops.
2. A new page at an old address cancels that address's redirect, so a redirect never hides a page.
3. A redirect comes only from a proven move. A guess from spelling is only ever a suggestion.
4. Saving a page, however the editor does it, doesn't break the redirects that lead to it.
5. Each failed request is counted once, through log rotations, restarts and crashes.
6. The failures that readers hit most come first in the report.

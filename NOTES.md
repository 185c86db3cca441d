# Notes

## Open questions about the spec
- **What does a reset leave on record?** The spec doesn't say. Here the engineer names the new version and endpoints, and any version will do but the current one, which would be in the history twice in a row. A reset never means "accept whatever comes next", since an instance from before the rebuild could then get in first.
- **Is ending the other sessions a choice?** The spec says that an engineer "can". Here a new password always ends them.
- **Who may read a service's endpoints?** The spec only speaks of announcing them. Here any service's key can look up any service's current version and endpoints, as discovery needs. History and refusals are for engineers alone.

## Rules that must always hold
1. Version a precedes b exactly when (b − a) mod 2³² lies strictly between 0 and 2³¹, so two versions never precede each other.
2. An update exactly 2³¹ from the current version is refused as undecidable.
3. An accepted update is newer than the version that it replaces, even when several arrive at once. A refused one leaves the version and endpoints alone.
4. A service's history never holds the same version twice in a row, even after a reset, and nothing in it is rewritten or lost.
5. Only a service's own live key can announce for it, and only a signed-in engineer can force a reset.
6. Once an engineer has changed their password, none of their other devices is signed in.

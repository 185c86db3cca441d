# Notes

## Open questions about the spec
- **What does a reset leave on record?** The spec doesn't say. Here the engineer names the new version and endpoints, and any version will do but the current one, which would be in the history twice in a row. A reset never means "accept whatever comes next", since an instance from before the rebuild could then get in first.
- **Is ending the other sessions a choice?** The spec says that an engineer "can". Here a new password always ends them. An engineer can also sign out everywhere without changing it.
- **Who may read a service's endpoints?** The spec only speaks of announcing them. Here any service's key can look up any service's current version and endpoints, as discovery needs. History and refusals are for engineers alone.
- **Should a reset, or an engineer's removal, end any keys?** Here neither does. So an instance from before the rebuild can undo a reset, and a removed engineer who kept a copy of a key can still announce. Revoking those keys would stop both, but would also stop the service until it had a new one.
- **How is an admin who has left shut out?** Here they can't be, since no admin can be removed. A newer admin could outrank the older ones, or any admin could remove another.
- **How much may one service store?** Here there's no limit, and each announcement of a new version keeps up to 250 KB forever, even if it's refused. So one key can fill the database's disk. Refusals could expire, or each service could have a quota.

## Rules that must always hold
1. Version a precedes b exactly when (b − a) mod 2³² lies strictly between 0 and 2³¹, so two versions never precede each other.
2. An update exactly 2³¹ from the current version is refused as undecidable.
3. An accepted update is newer than the version that it replaces, even when several arrive at once. A refused one leaves the version and endpoints alone.
4. A service's history never holds the same version twice in a row, even after a reset, and nothing in it is rewritten or lost.
5. Only a service's own live key can announce for it, and only a signed-in engineer can force a reset. Once a revocation, a sign-out, a password change or a removal has been answered, no announcement or reset is saved by the key or session that it ended.
6. Once an engineer has changed their password, none of their other devices is signed in. A thief who has only a session can't prevent that: wrong guesses can put the change off, but signing out everywhere takes no password, and ends the thief's session.
7. Only engineers can see a service's earlier entries, its resets and its refusals.
8. A session alone never gets access that outlasts it: issuing a key or an invitation takes the engineer's password.

## Other rules that a user would notice
- A service's first announcement may have any version. Until then, a lookup gives a null version and no endpoints.
- While a service's history is locked, its updates wait, but lookups and other services' updates don't. An announcement that hasn't begun after 20 seconds gets 503, and isn't judged.
- An announcement of the current version is refused, even if its endpoints differ.
- An announcement or a reset has 0 to 250 endpoints, each of 1 to 1,000 visible ASCII characters. The registry doesn't interpret or call them.
- Tries of one version against the same history entry are shown as one refusal, with a count and the last try's endpoints. Refusals are listed newest first, by their first try. A request that's malformed or has the wrong key isn't recorded as one.
- Histories and refusals are kept forever. A service can't be renamed or deleted.
- A service's name has up to 253 lower-case letters, digits, `-`, `_` and `.`, and begins with a letter or a digit.
- Any engineer can register any service, manage its keys and reset it.
- A reset needs a reason, which the history shows with the engineer's name. It's refused if the history has gained an entry since its form was opened.
- A reset doesn't stop an instance from before the rebuild, whose version may count as newer again. To shut one out, revoke its key.
- A key is shown once, and its label has up to 200 characters. A service can have up to 1,000. A key works until it's revoked, even if its issuer changes their password or is removed.
- A session ends after 12 idle hours, or after a week. An engineer can have 20, and one more ends the one that was used longest ago.
- A password has at least 8 characters and at most 4,096 bytes, and can't be a well-known one. After several wrong guesses, even the right one has to wait or gets 429.
- An engineer's name has up to 64 bytes, and its case doesn't matter.
- Only an admin invites and removes engineers, and an admin can't be removed. Whoever holds an invitation's code can use it, once, within a week, unless the invitee is removed first.
- An engineer who forgets their password is removed and invited again. For a lost admin's password, start the server with a new `ADMIN_NAME`.

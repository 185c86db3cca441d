# Notes

## Rules that must always hold
1. Version a precedes b exactly when (b − a) mod 2³² lies strictly between 0 and 2³¹, so two versions never precede each other.
2. An update exactly 2³¹ from the current version is refused as undecidable.
3. An accepted update is newer than the version that it replaces, even when several arrive at once. A refused one leaves the version and endpoints alone.
4. A service's history never holds the same version twice in a row, even after a reset, and nothing in it is rewritten or lost.
5. Only a service's own live key can announce for it, and only a signed-in engineer can force a reset. Once a revocation, a sign-out, a password change or a removal has been answered, no announcement, reset or lifting of a fence is saved by the key or session that it ended.
6. Once an engineer has changed their password, none of their other devices is signed in. A thief who has only a session can't prevent that: wrong guesses can put the change off, but signing out everywhere takes no password, and ends the thief's session.
7. Only engineers can see a service's earlier entries, its resets and its refusals.
8. A session alone never gets access that outlasts it: issuing a key or an invitation, or lifting a fence, even by an undo, takes the engineer's password.
9. No removal, nor several at once, leaves the registry without an admin, and a session alone never removes one.
10. Once an admin's removal has been answered, their sessions save nothing more.
11. Dropping refusals never touches a history, a current version or another service's refusals, even when announcements arrive at once.
12. After a reset's entry, no key that it fenced adds an entry until that fence is lifted, even by an announcement that was already under way.
13. A reset and its fences are saved together, or not at all.
14. A reset never overrides an entry added since its form was opened, unless it fences the key that announced that entry.
15. An undo's entry and the lifting of its fences are saved together, or not at all.
16. An undo never overrides an entry that came after the reset that it names.
17. An invitation's code works for its week, unless it's used or its invitee is removed.
18. A refused reset's form always warns of a new entry that no ticked live key announced.
19. Requests that wait for a few locked services never hold up a lookup or a page.

## Other rules that a user would notice
- A service's first announcement may have any version. Until then, a lookup gives a null version and no endpoints.
- Any service's key may look up any service's current version and endpoints.
- While a service's history is locked, its updates wait. However many requests wait for up to six locked services, lookups, the console's pages and other services' updates don't, whichever services they are. A request that hasn't begun after 20 seconds gets 503, and saves nothing.
- A service's resets, undos, lifts and revocations begin one at a time on each copy of the server, and never queue behind its announcements. A revocation waits for its key's announcements that have begun.
- A sign-out, a password change or a removal waits for that engineer's updates that have begun, and meanwhile their other writes wait too, even for other services.
- An announcement of the current version is refused, even if its endpoints differ.
- An announcement or a reset has 0 to 250 endpoints, each of 1 to 1,000 visible ASCII characters. The registry doesn't interpret or call them.
- Each announced entry and each refusal shows its key's label and identifier, even after the key is revoked. The identifier is 16 hex digits that say nothing of the secret, and is on the Keys page too. Entries and refusals from before keys were recorded say so.
- One key's tries of one version against the same history entry are shown as one refusal, with a count and the last try's endpoints. Refusals are listed newest first, by their first try. A request that's malformed or has the wrong key isn't recorded as one.
- All of a key's tries under one fence are one refusal, which says `fenced`, and has the count and the last try's version, endpoints, time and entry on record. It's ordered, counted and dropped like any other. A new fence on the key starts a new one.
- A service keeps at most 1,000 refusals, counting each row of its Refusals page as one, and that page says so. When a new row would pass that, the row whose last try is oldest goes, or on a tie the one first tried earliest. Another try of a row that's kept drops nothing, and a dropped one that's tried again is a new row, with a count of 1. A service that has more from before the limit comes down to 1,000 when the server is upgraded, or else at its next new row.
- A refusal is repeated for ten minutes under its `Idempotency-Key`, even after a reset or the lifting of a fence. An accepted announcement's repeat still gets 201 once its key is fenced, and adds nothing.
- A history has no limit, and is kept forever. A service can't be renamed or deleted.
- A service's name has up to 253 lower-case letters, digits, `-`, `_` and `.`, and begins with a letter or a digit.
- Any engineer can register any service, manage its keys and reset it.
- A reset names its version and endpoints, and can't repeat the current version.
- A reset needs a reason, which the history shows with the engineer's name. It gets 409 if the history has gained an entry since its form was opened, unless each such entry was announced by a key that it fences.
- A reset's form lists the service's live keys, marks the one that announced the current entry, and gives each unfenced key a box, unticked at first. The reset fences the ticked keys, which may be all or none, and its entry names them for good. Naming anything but a live key of the service gets 409, and saves nothing.
- A reset from the form leaves existing fences alone. If it names a key that's already fenced, which the form doesn't offer, its entry names that key too, but the fence stays the earlier entry's.
- A reset that gets 409, or 400 for its version, endpoints or reason, gets its form back under that status, with the problem, the typed values and the ticks. A key that has been fenced or revoked meanwhile has no box to tick. The form shows what's now on record, and counts as newly opened. So whatever its problem is, it also says that the history has changed if there's a new entry that no ticked live key announced.
- A fenced key's well-formed announcements for its own service get 403 `fenced`, whatever their versions, and the reply says nothing of the reset. The key is otherwise live: it can look up services, be revoked, and be listed among removed engineers' keys.
- The Keys page shows each fenced key with the entry that fenced it. Any engineer may lift a fence there with their password: a missing one gets 400, and a wrong or empty one 403. Lifting adds no entry, and the key's announcements are then judged as usual. It gets 409 if a later reset has fenced the key anew since the page was opened, and changes nothing if the key isn't fenced.
- If a service's last entry is a reset, and isn't its first, that row of the History page has an Undo button, for any engineer. An undo adds a reset by that engineer, with the version and endpoints of the entry before, and the reason "Undo of entry N". It can be undone in turn, which fences nothing.
- If the entry whose version an Undo button would bring back names keys as fenced that are now live and unfenced, the button has a warning. It gives each key's label and identifier, and says that the undo won't fence them, and that the Reset page can.
- An undo gets 409, says why and saves nothing if the entry that it names doesn't exist, is no longer the last, isn't a reset or is the service's first.
- An undo lifts the fences that the undone reset made, and not an earlier reset's, even on a key that both name. If any of them is still on a live key, the button comes with a password field: a missing password gets 400, and a wrong or empty one 403. A password that's sent is always checked, before the entry is.
- A key is shown once, and its label has up to 200 characters. A service can have up to 1,000. A key works until it's revoked, even if its issuer changes their password or is removed.
- The Engineers page lists every live key whose issuer has been removed, or says that there are none. A row has the service, linked to its Keys page, the label, and when the key was issued and last used. They're ordered by service name and then oldest first, a page at a time. A key stays listed if someone of the same name is invited again.
- A new password always ends the engineer's other sessions.
- A session ends after 12 idle hours, or after a week. An engineer can have 20, and one more ends the one that was used longest ago.
- A password has at least 8 characters and at most 4,096 bytes, and can't be a well-known one. After several wrong guesses, even the right one has to wait or gets 429.
- An engineer's name has up to 64 bytes, and its case doesn't matter.
- Only an admin invites and removes engineers. Whoever holds an invitation's code can use it, once, within a week, unless the invitee is removed first. Removing the admin who gave it out doesn't end it.
- Inviting a name that the Engineers page lists, in any case of its letters, gets 409 and changes nothing. If it's an invitee's, the reply says to remove them first, even once their week is over. Of two invitations for a new name at once, only one gets a code.
- Any admin may remove any other, by giving their own password. A missing one gets 400 and a wrong one 403. Removing an ordinary engineer takes none. An admin who asks to remove themselves gets 403, and if two remove each other at once, exactly one remains. The other gets 401, or 403 if they were removed just before their password was checked.
- A repeat of a removal or an undo under its `Idempotency-Key` gets 409, and changes nothing.
- A removal ends the engineer's sessions, and the history keeps their name on their resets. Giving a removed admin's name in `ADMIN_NAME` doesn't bring them back.
- An engineer who forgets their password is removed and invited again. For a lost admin's password, start the server with a new `ADMIN_NAME`.

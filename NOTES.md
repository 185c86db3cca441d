# Notes

## Rules that must always hold

### Versions and histories
- Version a precedes b exactly when (b − a) mod 2³² lies strictly between 0 and 2³¹, so two versions never precede each other. An update exactly 2³¹ from the current version is refused as undecidable.
- An accepted update is newer than the version that it replaces, even when several arrive at once. A refused one leaves the version and endpoints alone.
- A service's history never holds the same version twice in a row, even after a reset, and nothing in it is rewritten or lost.
- Dropping refusals never touches a history, a current version or another service's refusals, even when announcements arrive at once.

### Resets, fences and undos
- A reset or an undo is saved together with the fences that it makes or lifts, or not at all.
- A reset never overrides an entry added since its form was opened, unless it fences the key that announced that entry. An undo never overrides an entry that came after the reset that it names.
- A refused reset's form always warns of a new entry that no ticked live key announced.
- After a reset's entry, no key that it fenced adds an entry until that fence is lifted, even by an announcement that was already under way.

### Access
- Only a service's own live key can announce for it. Only a signed-in engineer can force a reset, or see a service's earlier entries, its resets and its refusals.
- Once a revocation, a sign-out, a password change or a removal has been answered, no announcement, reset or lifting of a fence is saved by the key or session that it ended. A removed admin's sessions save nothing more of any kind.
- Once an engineer has changed their password, none of their other devices is signed in. A thief who has only a session can't prevent that: wrong guesses can put the change off, but signing out everywhere takes no password, and ends the thief's session.
- A session alone never gets access that outlasts it: issuing a key or an invitation, or lifting a fence, even by an undo, takes the engineer's password.
- No removal, nor several at once, leaves the registry without an admin, and a session alone never removes one.
- An invitation's code works for its week, unless it's used or its invitee is removed.

### Waiting
- However many requests wait for up to six locked services, they never hold up a lookup or a page.

## Other rules that a user would notice

### Services and announcements
- A service's name has up to 253 lower-case letters, digits, `-`, `_` and `.`, and begins with a letter or a digit. A service can't be renamed or deleted.
- Any engineer can register any service, manage its keys, reset it, undo its resets and lift its fences. Any service's key may look up any service.
- Until a service's history has an entry, a lookup gives a null version and no endpoints.
- An announcement or a reset has 0 to 250 endpoints, each of 1 to 1,000 visible ASCII characters. The registry doesn't interpret or call them.

### Keys
- A key is shown once, and its label has up to 200 characters. A service can have up to 1,000. A key works until it's revoked, even if its issuer changes their password.
- The Keys page, and each announced entry and refusal, show the key's label and identifier, which is 16 hex digits that say nothing of the secret. An entry or a refusal keeps them after the key is revoked, and one from before keys were recorded says so.
- The Engineers page lists removed engineers' live keys, fenced or not, or says that there are none. A row has the service, linked to its Keys page, the label, and when the key was issued and last used. They're ordered by service name and then oldest first, a page at a time. A key stays listed if someone of the same name is invited again.

### Refusals
- One key's tries of one version against the same entry are one refusal. So are all of a key's tries under one fence, whatever their versions. A refusal has the count, and the last try's version, endpoints, time and entry on record. A request that's malformed or has the wrong key isn't recorded.
- Refusals are listed newest first, by their first try. A service keeps at most 1,000, and its Refusals page says so. When a new one would pass that, the one whose last try is oldest goes, or on a tie the one first tried earliest. Another try of one that's kept drops nothing, and a dropped one that's tried again starts from a count of 1. A service that somehow has more comes down to 1,000 at its next new one.

### Resets
- A reset needs a reason of up to 1,000 characters, which the history shows with the engineer's name. It gets 409 if it repeats the current version, would override an entry that it mustn't, gives a last entry that the history never had, or names anything but a live key of the service.
- A reset's form lists the service's live keys, and gives each unfenced one a box, unticked at first. A reset may fence all of them or none, and its entry names them for good.
- A reset that gets 409, or 400 for its version, endpoints or reason, gets its form back under that status, with the problem, the typed values and the ticks. A key that has been fenced or revoked meanwhile has no box. The form shows what's now on record, and counts as newly opened. It says at most once that the history has changed.

### Fences
- A fence belongs to the reset that made it, which the Keys page shows. A later reset that names the key doesn't take the fence over, though its entry names that key too. An undo only lifts the undone reset's own fences.
- A fenced key's 403 says nothing of the reset. Its malformed announcements, and those for another service, are answered as any key's are.
- Lifting a fence adds no entry. It gets 409 if a later reset has fenced the key anew since the page was opened, and changes nothing if the key isn't fenced.

### Undos
- A service's last entry has an Undo button if it's a reset and isn't the first. An undo of any other entry, or of one that doesn't exist, gets 409, says why and saves nothing.
- An undo's entry has the name of the engineer who pressed the button, and the reason "Undo of entry N".
- The button has a password field if the undo would lift a live key's fence. A password that's sent is always checked, before the entry is.
- The button's warning is about the keys that the entry before names as fenced. It gives the label and identifier of each that's now live and unfenced.

### Waiting
- While a service's history is locked, its updates wait, and other services' don't. A request that hasn't begun after 20 seconds gets 503, and saves nothing.
- On each copy of the server, a service's resets, undos, lifts and revocations begin one at a time, and never queue behind its announcements.
- A revocation waits for its key's announcements that have begun. A sign-out, a password change or a removal waits for that engineer's updates that have begun, and meanwhile their other writes wait too, even for other services.

### Engineers
- An engineer's name has up to 64 bytes, and its case doesn't matter.
- A password has at least 8 characters and at most 4,096 bytes, and can't be a well-known one. After several wrong guesses, even the right one has to wait or gets 429.
- Where an action takes the engineer's password, a missing one gets 400, and a wrong or empty one 403.
- A session ends after 12 idle hours, or after a week. An engineer can have 20, and one more ends the one that was used longest ago.
- Only an admin invites and removes engineers. Whoever holds an invitation's code can use it.
- Inviting a name that the Engineers page lists gets 409 and changes nothing. If it's an invitee's, the reply says to remove them first, even once their week is over. Of two invitations for a new name at once, only one gets a code.
- Any admin may remove any other, by giving their own password. Removing an ordinary engineer takes none. An admin who asks to remove themselves gets 403, and if two remove each other at once, exactly one remains. The other gets 401, or 403 if they were removed just before their password was checked.
- A removal ends the engineer's sessions, and the history keeps their name on their resets.
- A repeat of a removal or an undo under its `Idempotency-Key` gets 409, and changes nothing.

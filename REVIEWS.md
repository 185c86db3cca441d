# Reviews

## 2027-01-07, at 9cdab1f (after Undo)
I ran the built server on Postgres, as one copy and as two, and found one bug. It loses no data.

### Bug: resets or undos that wait for one service's lock hold up every other service
**Input.** One copy is serving. `store` announces 30, and ada resets it to 3, which is entry 2. Hold its history's lock from psql, as src/turns.tests does to stand for a stuck copy:

    begin; select from st_group for update; select pg_sleep(12); commit;

Now register `search` and issue it a key, so that it isn't locked. Send 14 undos of `store`'s entry 2 at once, in ada's session. A second or two later, look up `search`, announce for it, and open the Services page.

**Right answer.** All three are answered at once. NOTES.md says "While a service's history is locked, its updates wait, but lookups and other services' updates don't", and README.md says that up to six locked services don't hold up lookups, the console's pages or another service's announcements.

**What it did.** All three waited 10 seconds, until the lock was released. With 20 undos and the lock held for 45 seconds, they failed after 30: the lookup and the announcement with 503, and the page with 504.
- 14 resets do the same, and so do 12 undos beside two of `store`'s announcements.
- With six locked services that each have two announcements waiting, two undos are enough.
- 13 undos alone held up nothing, nor did 300 announcements. Nor did a flood of resets when nothing else held the lock.

### Known gaps, for the owner to decide
README.md or NOTES.md names each of these, so they aren't counted as bugs. I tried each, and each could hurt a user.
1. **A removed admin can get back in.** grace invited `sock` and kept the code, and ada removed grace. The code still worked, and `sock` then reset a service. The key that grace had issued still worked too. Should a removal end that admin's unused invitations?
2. **Undoing an undo lets the leftover take over.** A reset from 90000 to 1 fenced the old key. It was undone, and that undo was undone. The service was at 1 again, but with no fence, so the old key's 90001 got 201 and replaced the rebuilt service's endpoints. The ticket asks for this, but the button gives no warning.
3. **An `Idempotency-Key` outlasts a reset.** Version 10 was accepted under `v10`, and the service was reset to 1. The same key's same announcement under `v10` got 201, but nothing was saved, and lookups still gave 1. A rebuilt service that keeps its key, and names its requests by version, could meet this for a day. A key that's newly issued doesn't. Likewise, a `stale` refusal was repeated after an undo had removed its cause.
4. **A mistaken reset can lose its Undo at once.** A service at 90000 was reset to 9000. A late 89990 was then accepted, so the undo got 409, and lookups gave 89990's endpoints. The ticket asks for this too.
5. **One key can fill the disk.** One caller's largest announcements added about 9 MB a second to a history that can't be trimmed. Revoking the key stops that, but frees nothing.
6. **`/healthz` said 200 with the database stopped,** while lookups got 503.

The question at the top of NOTES.md is still open: an undo that lifts a fence got 400 without a password, though the ticket mentions none. I didn't try an upgrade with an older release left running.

### What else I tried, and found right
- Versions at 0, 1, 2³¹ − 1, 2³¹ and 2³¹ + 1 from the current one, versions outside 32 bits, and entry numbers at the ends of 64 bits.
- Odd JSON, paths, page cursors, labels, reasons and endpoints, with NULs, markup and 4-byte characters. Other sites' forms, and revoking a key through another service's path.
- Revoking a key that was flooding one or two copies, and fencing one that was flooding one. Ending a flooding session by a password change, a removal and signing out everywhere. Each took 0.3 seconds or less.
- A stranger who keeps guessing ada's password from another address. She could still sign in and undo.
- Killing a copy five times, and cutting its database connections, while a service retried under `Idempotency-Key`s. The history had exactly the 1,403 accepted versions.
- Giving a removed admin's name in `ADMIN_NAME`, in another case or with spaces.
- Paging through 115 services, many with long names. On a history of 300,000 entries, a lookup, a reset and an undo each took 0.2 seconds or less.

## 2027-01-07, at a3cbb30 (a second look at the same code)
I ran the built server on Postgres, and looked where the review above didn't: many services, upgrades, restores, frozen copies, proxy settings and accounts. I found one new bug. It's rare, and loses no data.

### Bug: one service's lock can hold up an unrelated service's updates
**Input.** On an empty database, register `s1` to `s641`, in that order. Issue a key each to `s257`, `s640` and `s641`, and have each announce 1. From psql, stall `s257` alone:

    begin; select from current_version where service_id = 257 for update; select pg_sleep(12); commit;

Have `s257` announce 2, which waits. Half a second later, have `s640` and `s641` each announce 2.

**Right answer.** Both get 201 at once. NOTES.md says "While a service's history is locked, its updates wait, but lookups and other services' updates don't", and README.md says that a locked service doesn't hold up another's announcements.

**What it did.** `s641` was answered in 0.03 seconds, but `s640` waited 11, until `s257` was released. A reset of `s640` waited too, though a lookup didn't.
- With a stall of 45 seconds, `s640`'s announcement took 29.5.
- It needs no psql. Freezing a second copy with SIGSTOP while it took `s257`'s announcements held up `s640` on the first copy for 3 seconds, in all three tries.
- One waiting request is enough, so it isn't the bug above. The same two services met in two separate installations, and were the only such pair among the first 1,000.

### More on the bug above, which is still there
Lifts and revocations do it too. With `s257` stalled and one of its announcements waiting, I sent 14 lifts for its key, and in another try 14 revocations. Each time, `s641`'s lookup and the Services page waited 8 seconds, until the stall ended.

### More gaps, for the owner to decide
I saw each of these. An owner could have wanted them, so they aren't counted as bugs.
1. **Inviting a name again ends its first invitation, with no warning.** ada invited `sam`, and then `Sam` before he had joined. Both got a code, but the first code then got 403, and the second opened the account `sam`. NOTES.md says that a code works for a week "unless the invitee is removed first". Should the second invitation be refused, or NOTES.md say this?
2. **A typo hides the warning that the history has changed.** ada's reset form was for entry 1, and bea then reset the service. ada's form had a bad endpoint, so it came back with only that problem, and counted as newly opened. Once corrected, it overrode bea's reset. The form did show bea's version as on record, but didn't say that this was new.
3. **The console doesn't say who lifted a fence or revoked a key.** After bob lifted a fence on the Keys page, the History page showed "Fenced" for a key at entry 7, and that key's announcement at entry 8, with nothing between. The log has bob's account id and the route, but neither the service nor the key.
4. **A session alone can revoke any key, for good.** That takes no password and has no undo, so a stolen session can stop every service's lookups until each is given a new key. I tried it on one.

### What else I tried, and found right
- Upgrading the release at 2b48c07, with 2 million refusals, by starting two new copies at once while it kept serving. That took 18 seconds, and no request failed meanwhile. Its sessions, keys, invitations and `Idempotency-Key`s carried over, and its resets could be undone. Left running, it let no fenced key through, and gave the 500s that README.md warns of. Its Refusals page also gave 500 once it had a fenced row.
- Restoring a `pg_dump`, and then breaking the database's rules from psql, by insert, update and truncate. Each was refused.
- Freezing a busy copy six times, and sending one SIGTERM three times. The history had exactly the versions that got 201, and the other copy took over within 6 seconds.
- Two copies racing on a database whose defaults were repeatable read, another time zone and another date style.
- 50,000 services with 150,000 keys from removed engineers, a history of a million entries, and 10,000 engineers. No page or announcement took over 0.3 seconds. Thirty of the largest History pages at once were all answered, and delayed another service's announcement by under 3 seconds.
- Racing past 1,000 keys and 20 sessions. One `Idempotency-Key` sent 30 times at once, used by two keys, or reused after a refusal.
- The settings for a proxy, with forms from a sibling site, from plain HTTP and from a hidden origin. A key and a cookie in one request.
- Odd names, passwords and browser names, an admin's own id spelled in other ways, and an `ADMIN_NAME` that an engineer had, before and after their removal.
- Strangers guessing passwords on 300 connections or from 20 addresses, and invitation codes from 31. An engineer could still join, sign in and undo.

I didn't try a real browser, a real proxy or a connection pooler.

// Services' keys, as api_keys_sql stores them. That library only lists keys a whole service at a
// time, and outside any transaction. So this reads its table, which no other module may, and tests
// compare what it gives with the Keys pages.
part of access

type StoredKeys {}

// Every key there is live, since ours don't expire and revoking one deletes it.
fn stored_keys() -> sql.Rows<StoredKeys> {
  db.unchecked(sql.any_read_only_table("st_key", "id, holder, maker, name, made, used", "true"))
}

// `fenced_by` is the number of the entry that fenced it.
pub data LiveKey is Row { key: Key, fenced_by: Int? }

// Returns the service's keys, oldest first.
pub fn live_keys(edit tx: Tx, _: Engineer, service: Service) -> List<LiveKey> {
  tx.all<LiveKey>("""
    select st_key.id, st_key.name as label, fence.entry_number as fenced_by
    from {stored_keys()}
    left join {Fences.rows()} on fence.service_id = {service.id} and fence.key_id = st_key.id
    where st_key.holder = 'tenant:device:' || {service.device_id()}
    order by st_key.made, st_key.id
    """)
}

// A live key whose issuer has been removed.
pub data LeftKey is Row {
  id: Text,
  service_name: Text,
  label: Text,
  issued_at: Moment,
  last_used_at: Moment?,
}

// `maker` is an account's id, which a later engineer of the same name doesn't share.
pub fn keys_left_behind(_: Admin) -> sql.Rows<LeftKey> {
  """
    select st_key.id, service.name as service_name, st_key.name as label,
      st_key.made as issued_at, st_key.used as last_used_at
    from {stored_keys()} join {Service.rows()} on st_key.holder = 'tenant:device:' || service.id
    where not exists (select 1 from {members_sql.member_names()} member where member.id = st_key.maker)
    """
}

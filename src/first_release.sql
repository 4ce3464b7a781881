-- Rows as the first release stored them, but for the member's id and the times. Deployed databases
-- have rows like these for good, so never edit one to suit a later build.
insert into st_member (id, name, login_name, role, stamp)
values ('m1', 'ed@example.com', 'ed@example.com', 10, 'no password');

insert into policy (name, draft, revision)
values ('Office', '{"rules": [], "default": "tunnel", "overrides": []}', 3);

insert into policy_version (policy_id, number, revision, published_by, content) values
(1, 1, 1, 'm1', '{
  "rules": [
    {"action": "include", "prefix": "10.1.2.3/32"},
    {"action": "include", "prefix": "10.0.0.0/8"},
    {"action": "direct", "prefix": "10.1.0.0/16"},
    {"action": "exclude", "prefix": "10.8.0.0/15"},
    {"action": "exclude", "prefix": "10.9.0.0/16"},
    {"action": "include", "prefix": "10.9.9.0/24"},
    {"action": "include", "prefix": "192.168.0.0/16"},
    {"action": "exclude", "prefix": "192.168.0.0/16"},
    {"action": "include", "prefix": "2001:db8::/32"},
    {"action": "direct", "prefix": "2001:db8:0:1:8000::/65"},
    {"action": "include", "prefix": "::1/128"},
    {"action": "include", "prefix": "::ffff:172.16.0.0/108"},
    {"action": "include", "prefix": "10.0.0.0/8"}],
  "default": "direct",
  "overrides": [
    {"path": "tunnel", "application": "bank.exe"},
    {"path": "tunnel", "application": "Écran \"pro\""},
    {"path": "direct", "application": "c:\\zoom\u00a0"}]}'),
(1, 2, 2, 'm1', '{"rules": [{"action": "direct", "prefix": "0.0.0.0/0"}], "default": "tunnel", "overrides": []}'),
(1, 3, 3, 'm1', '{"rules": [], "default": "tunnel", "overrides": []}');

insert into device (name, policy_id, enrolled_by) values ('ann', 1, 'm1'), ('bo', 1, 'm1');

insert into st_key (id, sum, holder, maker, scopes, name, made, kind) values
('126d2046af8b3f39', '\xfc8c6aacb4674ed0895c3d3ed0d8dc72c443d266743213d5c0da670b772a10ab', 'tenant:device:1', 'm1', '', 'agent', now(), 'device'),
('131e9dbd8b81eb85', '\x263b4eecce339560dd0b019a23998302ab50e61c4f708bc5678f8d277dc93987', 'tenant:device:2', 'm1', '', 'agent', now(), 'device')

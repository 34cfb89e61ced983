{
 "/sales/france": {"receipt":"france","register":"till","sold_at":"2026-11-02T08:00:00.000Z","sold_for":{"number":"FI1","date":"2026-11-02"},"rebookings":[],"route":[{"number":"FI1","date":"2026-11-02"}],"deadline":"2026-11-12","exported_at":"2026-11-02T10:00:00.000Z","tax":0.00,"lines":[{"line":1,"item":"Riesling","category":"wine","quantity":3,"unit_price":10.00,"percent":19.000,"units":{"exported":3,"returned":0,"pending":0,"taxable":0}}]},
 "/sales/domestic": {"receipt":"domestic","register":"till","sold_at":"2026-11-02T08:00:00.000Z","sold_for":{"number":"FI2","date":"2026-11-02"},"rebookings":[],"route":[{"number":"FI2","date":"2026-11-02"}],"deadline":"2026-11-12","missing_proof":"domestic","tax":5.70,"lines":[{"line":1,"item":"Riesling","category":"wine","quantity":3,"unit_price":10.00,"percent":19.000,"units":{"exported":0,"returned":0,"pending":0,"taxable":3}}]},
 "/sales/canceled": {"receipt":"canceled","register":"till","sold_at":"2026-11-02T08:00:00.000Z","sold_for":{"number":"FI3","date":"2026-11-02"},"rebookings":[],"route":[{"number":"FI3","date":"2026-11-02"}],"deadline":"2026-11-12","missing_proof":"canceled","tax":5.70,"lines":[{"line":1,"item":"Riesling","category":"wine","quantity":3,"unit_price":10.00,"percent":19.000,"units":{"exported":0,"returned":0,"pending":0,"taxable":3}}]},
 "/sales/early": {"receipt":"early","register":"till","sold_at":"2026-11-02T08:00:00.000Z","sold_for":{"number":"FI4","date":"2026-11-02"},"rebookings":[],"route":[{"number":"FI4","date":"2026-11-02"}],"deadline":"2026-11-12","missing_proof":"left_before_sale","tax":5.70,"lines":[{"line":1,"item":"Riesling","category":"wine","quantity":3,"unit_price":10.00,"percent":19.000,"units":{"exported":0,"returned":0,"pending":0,"taxable":3}}]},
 "/sales/waiting": {"receipt":"waiting","register":"till","sold_at":"2026-11-02T08:00:00.000Z","sold_for":{"number":"FI5","date":"2026-11-02"},"rebookings":[],"route":[{"number":"FI5","date":"2026-11-02"}],"deadline":"2026-11-12","missing_proof":"awaiting_departure","tax":3.80,"lines":[{"line":1,"item":"Riesling","category":"wine","quantity":3,"unit_price":10.00,"percent":19.000,"units":{"exported":0,"returned":1,"pending":0,"taxable":2}}]},
 "/sales/moved": {"receipt":"moved","register":"till","sold_at":"2026-11-02T08:00:00.000Z","sold_for":{"number":"FI6","date":"2026-11-02"},"rebookings":[],"route":[{"number":"FI6","date":"2026-11-02"},{"number":"FI1","date":"2026-11-02"}],"deadline":"2026-11-12","exported_at":"2026-11-02T10:00:00.000Z","tax":0.00,"lines":[{"line":1,"item":"Riesling","category":"wine","quantity":3,"unit_price":10.00,"percent":19.000,"units":{"exported":3,"returned":0,"pending":0,"taxable":0}}]},
 "/sales/rebooked": {"receipt":"rebooked","register":"till","sold_at":"2026-11-02T08:00:00.000Z","sold_for":{"number":"FI3","date":"2026-11-02"},"rebookings":[{"to":{"number":"FI6","date":"2026-11-02"},"by":"olga","at":"2027-01-07T04:16:37.162Z"}],"route":[{"number":"FI6","date":"2026-11-02"},{"number":"FI1","date":"2026-11-02"}],"deadline":"2026-11-12","exported_at":"2026-11-02T10:00:00.000Z","tax":0.00,"lines":[{"line":1,"item":"Riesling","category":"wine","quantity":3,"unit_price":10.00,"percent":19.000,"units":{"exported":3,"returned":0,"pending":0,"taxable":0}}]},
 "/sales/late": {"receipt":"late","register":"till","sold_at":"2026-11-02T08:00:00.000Z","sold_for":{"number":"FI7","date":"2026-11-02"},"rebookings":[],"route":[{"number":"FI7","date":"2026-11-02"}],"deadline":"2026-11-12","exported_at":"2026-11-02T10:00:00.000Z","tax":0.00,"lines":[{"line":1,"item":"Riesling","category":"wine","quantity":3,"unit_price":10.00,"percent":19.000,"units":{"exported":3,"returned":0,"pending":0,"taxable":0}}]},
 "/flights/2026-11-02/FI1": {"flight":{"number":"FI1","date":"2026-11-02"},"report":{"status":"departed","at":"2026-11-02T10:00:00.000Z","destination":"FR"},"reported_by":"olga","reported_at":"2027-01-07T04:16:37.156Z","sales":3},
 "/flights/2026-11-02/FI2": {"flight":{"number":"FI2","date":"2026-11-02"},"report":{"status":"departed","at":"2026-11-02T10:00:00.000Z","destination":"IS"},"reported_by":"olga","reported_at":"2027-01-07T04:16:37.157Z","sales":1},
 "/flights/2026-11-02/FI6": {"flight":{"number":"FI6","date":"2026-11-02"},"report":{"status":"rebooked","to":{"number":"FI1","date":"2026-11-02"}},"reported_by":"olga","reported_at":"2027-01-07T04:16:37.161Z","sales":2},
 "/missing-proofs": {"items":[{"receipt":"canceled","flight":{"number":"FI3","date":"2026-11-02"},"reason":"canceled","deadline":"2026-11-12","standing":"taxable","units":3,"tax_at_stake":5.70},{"receipt":"domestic","flight":{"number":"FI2","date":"2026-11-02"},"reason":"domestic","deadline":"2026-11-12","standing":"taxable","units":3,"tax_at_stake":5.70},{"receipt":"early","flight":{"number":"FI4","date":"2026-11-02"},"reason":"left_before_sale","deadline":"2026-11-12","standing":"taxable","units":3,"tax_at_stake":5.70},{"receipt":"waiting","flight":{"number":"FI5","date":"2026-11-02"},"reason":"awaiting_departure","deadline":"2026-11-12","standing":"taxable","units":2,"tax_at_stake":3.80}],"next":null},
 "/statements/2026-11": {"month":"2026-11","is_closed":true,"due":[{"category":"wine","percent":19.000,"amounts":{"units":14,"value":140.00,"tax":26.60}}],"adjustments":[],"tax_due":26.60,"tax_adjusted":0.00,"tax_owed":26.60},
 "/statements/2027-01": {"month":"2027-01","is_closed":false,"due":[],"adjustments":[{"category":"wine","percent":19.000,"amounts":{"units":-3,"value":-30.00,"tax":-5.70}}],"tax_due":0.00,"tax_adjusted":-5.70,"tax_owed":-5.70},
 "/statements/2027-01/entries": {"items":[{"receipt":"late","due_in":"2026-11","cause":"flight_report","by":"olga","at":"2027-01-07T04:16:37.165Z","lines":[{"line":1,"category":"wine","percent":19.000,"amounts":{"units":-3,"value":-30.00,"tax":-5.70}}],"tax":-5.70}],"next":null}
}

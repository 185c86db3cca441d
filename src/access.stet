// Who is calling, and which rows they may reach. A statement takes each table from one of these
// functions.
import sql { Row }
import server/tables

pub data Service is Row { id: Int, name: Text }

Service is tables.Shared {
  name = "service"
  fixed = ["name"]
}

pub fn services() -> sql.Rows<Service> { Service.rows().read_only() }

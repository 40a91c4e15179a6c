// An order, and the steps that take it to production.

pub type Title = Text where 1 <= it.char_count() <= 200 and not it.is_blank()

pub data Order { customer_id: Text, customer_name: Text, title: Title, opened_at: Moment }

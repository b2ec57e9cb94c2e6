# variations
A table that gives each dish and set of modifications one number, so that kitchen screens can total
identical items.

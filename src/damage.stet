// A file is damaged, or isn't the store's own. The command says what's wrong, and exits with 4.
pub data Damaged { what: Text }

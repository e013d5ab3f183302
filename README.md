# bundler
Gathers a JSON Schema that's spread over many documents into one self-contained schema.
